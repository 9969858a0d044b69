# Across the Long Fence

Ride seven days beside an endless fence, meeting storms, strays and stranded travelers. Each option that you decline goes on without you, as another rider on the far side of the wire. Every night the one least like you comes to your fire. You compare belongings, scars and news, and may trade one thing or, at a gate, swap places. You finish with two journals and a map of where you parted, on which any rider's trail can be picked. Where trails run together, click again for the next. From there you can go back to any turning, and ride on beside the one you were, or send the week to a friend.

Click an option, or press its number. At camp, pick one thing from each pack to trade. Point at a thing, a piece of news or a day of the forecast, or tap it, to read about it. A week takes about ten minutes, and your place is kept in the browser.

    stet run --watch    # serves it at http://127.0.0.1:8080
    stet test           # runs the tests, most of the page's in Chromium
    stet prove          # proves the claims
    stet release        # writes the site to site/dist

It's written in Stet, whose pages are experimental. It needs Node 22.15 or later, and has been tried only in Chromium.

## Its limits

- **A browser that's killed** may lose the last minute's moves. Closing it in the usual way loses nothing.
- **A save that can't be read** gives the ordinary title screen, with no word of why.
- **High-contrast colors** aren't catered for.
- **Saves and links needn't outlast a change to what the stories do.** A saved ride or an old link can then play differently, and the page doesn't say so.

## The rules that it keeps

The rules in this table are **proved**, for every week and every sequence of moves, in a later ride as in the first. Two gaps go for all of them, and are only tested:

- **The page around the rules.** It has to pass on the option, deal or things that you picked, ask about the right riders, and show the answer.
- **That nothing crashes.** A proof says what a move does if it finishes, and not that it will.

The proofs are about one version of the page.

| Proved | Only tested |
|-|-|
| **One choice apart.** Any two riders have exactly the same history up to one scene, which they answered differently. That holds after trades and swaps too, and no move rewrites the past. | |
| **Declined choices are played out.** Each open option that you decline makes one rider, with your past, and nothing else makes one. Every rider then meets the scene that their own past leads to, takes an option that's open to them, and gets its effects. | Which scene a past leads to, which options are open, which of them a rider prefers, and what each effect does. |
| **The same weather.** Every rider has the same weather on the same day, and it takes its toll of each at dusk. It changes only water, strength and scars. A rider who hasn't the water for it ends the day with cracked lips. | The forecast, the size of each toll, and that a stormy morning's scene fits its weather. |
| **The visitor is the most different.** Someone comes every night, and no rider differs from you more than they do. A tie goes to the one who has been riding longest. The difference is zero only for riders who are alike in everything. | How many points each kind of difference is worth. |
| **What can be done at the wire.** Each night you make one deal. You can always talk, or trade any thing of yours for a different one of theirs. You can swap only on nights 2, 5 and 7. Both histories record the deal, and only a swap changes which life is yours. | The journals' words for each deal. |
| **A trade copies nothing.** What your pack gains the visitor's loses, and the other way round. No other pack changes, and scars, company, water and strength stay where they are. No option or weather puts a second of the same thing in a pack. | |
| **News crosses both ways.** At a talk, a trade or a swap, each of the two learns one piece that only the other knew, if there is one. Nobody forgets anything that night, and nobody else learns anything. | That it's the latest such piece, and the camp's line about who has news. |
| **No scene is promised once it's been had.** The words for a thing never say "ahead" to a life that has answered the scene that it leads to. The letter, the key and the fiddle say "behind you" just then, and "ahead" until then. | Which scene each of the three leads to, and whose life the words go by on each screen. |
| **The parting is told as it happened.** A rider's name begins with what they chose at the parting, and adds the day and the choice that made them if that came later. "You were one person until…" has what you chose, with its day and hour. The map's signpost says which choice was yours and which was theirs. A row of the final table has that same name, and its rider's day of parting and difference. | Finding the choice that made a rider, and that no two riders have the same name from any one rider's side. That the table lists everyone, and its "Nights at the wire". |
| **The map's days are headed truly.** Each of the seven is headed with its own number, and with its own weather where there's room. | Where each day's column lies, and that the words leave a mark there. |
| **Going back keeps the past.** A later ride begins with all your moves before the choice that you went back to, which is its *turning*. Whatever you do next, every rider's history up to there is the same in both rides. Anyone who was already repeating an earlier ride goes on repeating it. The turning follows the same rules as any other choice. | That each button in "Your turnings", and "Ride their way", leads to a ride, and to the right one. The words of that list. |
| **The one you were repeats you.** When you go back, the option that you took before makes one rider who repeats you, and no other move does. Whenever they meet the scene that you met at that day and hour, they take the option that you took, if it's open to them. Otherwise they choose as any rider would. If you swap into their life, you choose for it. | Finding what you chose at each hour of the earlier ride, through its swaps. Their marks and colors, the line about them, your earlier option's mark, and who's picked at the ending. |
| **No ride is erased without a yes.** Every change to your rides goes through one step that saves it. Unless you've just said yes to a question, no change that's sent there drops a ride or a move, renumbers a ride, or alters a finished one. Dropping a later ride leaves all the others as they were. | **The saving itself:** that it writes just that change, and refuses one that didn't start from the rides that are saved. That refusal is what protects your week from "Saddle up" and from a tab that has fallen behind. Also the question's words, that a yes erases just what it named, that the question goes when another tab moves, which ride is open afterward, and the list of rides. |
| **A friend gets your week.** A week that comes by chance has a number from 0 to 999999. The number in its link is read back as that week, where the same moves give the same ride: its weather, its scenes and every rider's history. Any one to six digits name a week, and nothing else does. | Finding `week` in the address, that "Saddle up" begins that week, and that the journals' words come out the same. The title screen's lines, and that a link is used once. |
| **The link tells nothing of what you chose.** It's the page's address, `?week=` and the number, and a later ride has the same link as the ride that it came from. | That the page's address is given without its query or fragment, and that the link is what's copied and shown. |

The claims are in site/src/rules. The parting's are also in stories/partings.stet, stories/roster.stet and picture/chart.stet, the map's are in picture/chart.stet and picture/map.stet, the one on which options were declined is in stories/turnings.stet, those on a thing's words are in stories/uses.stet, the one on a new week's number is in game.stet, and those on erasing are in app.stet. The step that saves is `replace_rides`, in game.stet.

These are **only tested** too:

- That nobody's life has a scene twice.
- That a story fits what its rider had, and that an entry never changes. The tests know the words for a full canteen, and for having or lacking a thing, from lists in stories/journal.tests.
- The rest of the journals, the epilogues, and who visited on past nights.
- Saving, that a saved week plays back as it did, and sharing the rides between tabs.
- That an entry is on the screen, at five sizes, and what the picture shows after a choice.
- What a tap shows, and that long names and twenty rides fit a phone.
- The map's trails, and which one a click picks.

The page's tests read back its figures and lists, before a swap and after one, the downloaded journals, and some pixels of both canvases. They can't read words on a canvas, so they tell the signpost's two lines apart by length and color. A browser that won't copy is a fake in the tests. A real refusal, and that the focus selects the link, were tried by hand in Chromium. Most of the artwork has only been looked at.

## What the brief left open

- **Difference** is 4 points for each companion that only one of two riders has, 3 for a scar, 2 for a thing, 1 for a piece of news, and 1 for each measure of water or strength between them.
- **Other riders choose for themselves** after they part from you, unless they're repeating you (below), leaning toward the temper of their last choice. Only your choices make new riders, and an option that's closed to you makes none.
- **What a rider has changes what they meet.** A letter leads to its addressee, and an opal to a robber, so a trade can change the days ahead.
- **A trade is one thing for one different thing.** It's the only way to have two of something. News isn't an object: whatever else they do, the two at the wire each pass on one piece, if they have one that the other hasn't heard, and keep it too.
- **A swap moves you, and leaves both lives whole.** You take the other's pack, company, scars and journal. There are gates on nights 2, 5 and 7, and a swap takes the place of that night's trade.
- **A rider has one name, everywhere.** Those who share a parting, as they can after a swap, are told apart by the choice that made each of them, and its day: "the one who cut the wire for the calf, and on day 1 asked the postman the way". A journal names others by that rule from its own writer's side. The map's signpost has just the two choices at the parting.
- **Nights at the wire,** in the table of riders, count either side of it. So a life that you left keeps the nights on which it was yours.
- **Nobody dies.** A day whose weather takes more water than a rider has leaves a scar, and low strength closes some options.
- **A story goes by what its rider had just before the choice,** so an entry never changes, and reads the same on the screen, in any journal and in the file. Only the words differ, and not the outcome or the choice's name.
  - To a rider who has the animal that a scene is about, the scene and each of its entries speak of a second one, which doesn't stay. The flood, the dust, the lightning and the robber bring an animal in just one entry, so only that one does.
  - If an option gives things that the rider already holds, the entry ends by naming each.
  - With less than 2 water, cutting cards with the peddler is a bluff. With none, the apricot stones are planted without a drink.
  - An entry says that the canteen was filled only if it leaves its rider with 6. With less than 3 water, the fire and the seep have other words.
  - Only a rider who gives their last watch for the dog tells time by the sun.
- **A thing never promises a scene that's been had.** Once a life has answered Ada's scene, shack nine or the wedding, by any option, the words for the letter, the key or the fiddle say that it's behind you. On the trail and at camp they go by the life that's yours now, whichever pack the thing is in, and at the ending by the rider who holds it. You can still trade for it.
- **An animal that has joined you** is no longer drawn where you found it.
- **The picture follows the entry in six more scenes.** A balloon that's cut loose is gone, and so is an inspector who ran or got bored. A fire that's beaten out leaves just the haystack, the widow's wagon stands level once it's mended or lifted, a cleared windmill turns, and a telephone that's answered or listened in on stops ringing. For someone who has asked for less motion, the windmill holds still with the rest of the picture.
- **After any choice or deal, the whole entry is on the screen,** or its start if it's taller than the screen. The page scrolls only if it has to, and Enter goes on even when that button is out of sight.
- **A tap shows the words that a mouse would find,** including a trail's name on the map, and still picks a thing or presses a button. They stay on the screen until the next tap or key, or until what they're about has gone.
- **"Start over", "Ride another week" and "Ride this week again" ask first,** and say what will be lost. Declining, or Escape, changes nothing.
- **Only the seed and your moves are saved,** for each ride, with which ride is open. Going back is a move, which holds the choices of the ride that it came from. A ride that was saved before there was any going back is ride 1.
- **A reload goes on to what's next,** and the journal has the last move's words. After an afternoon's choice, what's next is to make camp, so those words are still on the screen.
- **All tabs share the rides, and which is open.** When one moves or opens a ride, the others show that, and drop any open question, journal or pick. The exception is a tab in which a link is waiting (below). A tab that has missed a move catches up at its next one, and saves nothing over it.

## Going back to a turning

- **"Your turnings"** at the ending lists your fourteen choices as you rode them, whichever life was yours then, with your trades and swaps between. Each open option that you declined is a button. "Ride their way", under the picked rider, takes the option that made them, so the rider who set out first has none.
- **Going back** starts a new ride of the same week, and asks nothing. All that came before that scene is as it was, and the option is taken at once.
- **The one you were** is the rider made by the option that you took before. When they meet the scene that you met at that day and hour, and your option is open to them, they take it. Otherwise they choose for themselves, that once. They don't repeat your trades or swaps, and visit only if they're the most different. Those made before a turning go on repeating their own rides. One made at that very turning, or after it, isn't carried over.
- **They're marked** "as you rode in ride 1" at camp, in the table, and over their fate and their journal, in the file too. They're rose in the picture, and red on the map.
- **After each later choice,** a line says what the newest of them did, and whether you did that at that hour in the ride you came from. The ending opens with that rider picked.
- **While such a life is yours,** you choose for it, and it's neither marked nor colored. If it's the newest, there's no line, and the ending opens beside the last visitor, as in ride 1.
- **The option that you took before is marked** when you meet the same scene at the same day and hour as in the ride you came from, even if it's closed now, and whichever life is yours.
- **Every finished ride is kept,** numbered from 1. With two or more, the ending lists them, and any can be opened. A later ride's place in the list, and the head of its file, say which ride and turning it came from. Ride 1's file has no such line.
- **"Start over" in a later ride** drops only that ride, and returns to the ending that it came from. That holds until its own ending shows, so also between the last night's deal and "Ride in". At an ending, all three buttons erase all the week's rides, and with two or more their questions say how many.

## Sending a week

- **A week's number** is its seed, from 0 to 999999, and heads the ending.
- **"Send this week"** copies a link and shows it, under "Link copied", or under "Copy this link" if the browser won't. The link is the page's address with `?week=30` as its whole query, and no fragment. So it's the same from every ride, and tells nothing of what you chose. A click, a tap or Tab selects all of it.
- **Whoever opens the link** sees the title screen with "Someone has sent you week 30.", and "Saddle up" begins that week as ride 1.
- **The number** is one to six digits and nothing else, and leading zeros don't matter. With any other value the page opens as it would without a link, and a title screen adds "That link doesn't name a week." The rest of the address is ignored, and so is a second `week`.

The ticket left these open:

- **A link erases nothing by itself.** Someone who has a week saved, even the same one, gets that title screen too. "Saddle up" then asks first, and says which week and how many rides will be lost. "Back to your week" leaves the link, and returns to where they were.
- **A link is used once.** Setting out, or going back to your week, takes it out of the address, along with any other query or fragment. So a reload keeps your place, and giving up leads to the ordinary title screen. A link that names no week goes as soon as there's a ride to show.
- **A link waits in its own tab.** Until it's used, that tab stays on the title screen whatever the others do, and they don't hear of it. Its question is dropped when another tab moves.

## The code

| In site/src | |
|-|-|
| rules/ | The ride and its claims, with no page in them. Begin with ride.stet. Going back is in echo.stet, logbook.stet and shelf.stet, and the link to a week is in link.stet |
| stories/ | The scenes, and the words of the journals, the table of riders and your turnings |
| picture/ | The two canvases: the panorama and the map |
| game.stet, shots.stet | The page's state, and what the panorama shows for it |
| views/ | The screens |

The page uses Stet's look, icons, dialog, tabs, tooltips, shortcuts and data table. The tooltips don't answer to a finger, so views/taps.stet shows the same words in Stet's floating panel. It leaves extra/zoomable, since the map is redrawn to fit its width and the table of riders reaches any trail that's hard to tap. It leaves toasts, since what a move did stays on the screen until you ride on, and a link has to stay to be selected. The riders at camp are two cards and not a data table, since there's nothing to sort or filter and their things are buttons. For the same reason your turnings and the rides are plain lists. The rides leave extra/tree_view too, since they're listed by number, and each says where it came from.

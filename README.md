# Across the Long Fence

This is a web page for readers who wonder about missed turnings. You ride for seven days beside an endless fence, meeting storms, strays and stranded travelers. Each option that you decline goes on without you, as another rider on the far side of the wire, and every night the one least like you comes to your fire. You finish with two journals and a map of where you parted. From there you can go back to any turning, or send the week to a friend.

## Running it

The page is written in Stet, whose pages are experimental. It needs Node 22.15 or later, and has been tried only in Chromium.

    stet run --watch    # serves it at http://127.0.0.1:8080
    stet test           # runs the tests, most of the page's in Chromium
    stet prove          # proves the claims
    stet release        # writes the site to site/dist

## Riding a week

A week takes about ten minutes. To try one, start the page with `stet run --watch`, and use a browser that has no week saved.

1. Open <http://127.0.0.1:8080/?week=30>. The title screen says "Someone has sent you week 30."
2. Press "Saddle up". After a short ride you come to "A calf in the wire".
3. Click "Wrestle it free", or press its number, which is 2. The page shows your journal's entry, what changed, and who went the other ways.

   > Got the calf out by hand. It left without a scratch, having given them all to me.
   >
   > Scar: Wire-cut palm
   >
   > −1 strength
   >
   > Across the wire ride the one who cut the wire for the calf, and the one who went for the calf's owner.

4. Press "Ride on", and choose again in the afternoon. Then press "Make camp".
5. At camp, compare your belongings, scars and news with the visitor's. Pick one thing from each pack and press "Trade", or press "Just talk". Where there's a gate, you can press "Swap places" instead.

Each day goes the same way, and after the seventh night "Ride in" leads to the ending. Along the way, point at a thing, a piece of news or a day of the forecast to read about it.

## What is proved, and what is only tested

The rules in this section are proved for every week and every sequence of moves, in a later ride as in the first. Where a nearby job is only tested, its paragraph says so.

Two gaps go for all of them. It's only tested that the page passes on what you picked, asks about the right riders and shows the answer. It's also only tested that nothing crashes, since a proof says what a move does if it finishes.

### Riders and weather

**Any two riders are one choice apart.** They have exactly the same history up to one scene, which they answered differently. That holds after trades and swaps too, and no move rewrites the past.

**Declined choices are played out.** Each open option that you decline makes one rider with your past, and nothing else makes one. Every rider then meets the scene that their own past leads to, takes an option that's open to them, and gets its effects. It's only tested which scene a past leads to, which options are open, which one a rider prefers, and what each effect does.

**Everyone meets the same weather.** It takes its toll of each rider at dusk, and changes only their water, strength and scars. A rider who hasn't the water for it ends the day with cracked lips. The forecast, the size of each toll, and that a stormy morning's scene fits its weather are only tested.

### At the wire

**The visitor is the most different rider.** Someone comes every night, and nobody differs from you more than they do. A tie goes to the one who has been riding longest. The difference is zero only for riders who are alike in all that they have and know. The points for each kind of difference are only tested.

**Each night you make one deal.** You can always talk, or trade any one thing of yours for a different one of theirs. On nights 2, 5 and 7 there's a gate, and only then can you swap places instead. Both histories record the deal, and only a swap changes which life is yours. The journals' words for each deal are only tested.

**A trade copies nothing.** What your pack gains the visitor's loses, and the other way round. No other pack changes, and no deal moves scars, company, water or strength. No option or weather puts a second of the same thing in a pack.

**News crosses both ways.** Whatever the deal, each of the two learns one piece that only the other knew, if there is one. Nobody forgets anything that night, and nobody else learns anything. It's only tested that the piece is the latest such one, and that the camp says truly who has news.

### Words and the map

**A thing never promises a scene that has been had.** Its words never say "ahead" to a life that has answered the scene that it leads to, by any option. The letter, the key and the fiddle say "behind you" just then, and "ahead" until then. It's only tested which scene each leads to, and whose life each screen goes by.

**A parting is told as it happened.** A rider's name begins with what they chose at the parting, and adds the day and the choice that made them if that came later. The line "You were one person until…" has what you chose, with its day and hour. The map's signpost says which choice was yours and which was theirs. A row of the table of riders has that same name, with its rider's day of parting and difference. It's only tested that the choice that made a rider is found, that no two riders have the same name from any one rider's side, and that the table lists everyone and counts their nights.

**The map's days are headed truly.** Each of the seven has its own number, and its own weather where there's room. It's only tested where each column lies, and that the words leave a mark there.

### Later rides

**Going back keeps the past.** A later ride begins with all your moves before the choice that you went back to, which is its *turning*. Whatever you do next, every rider's history up to there is the same in both rides. The turning follows the same rules as any other choice. It's only tested that each button that goes back leads to the right ride, and what the list of turnings says.

**The one you were repeats you.** When you go back, the option that you took before makes one such rider, called an *echo*, and no other move does. Whenever they meet the scene that you met at that day and hour, they take the option that you took, if it's open to them. Otherwise they choose that once as any rider would. An echo from before the turning goes on repeating their own ride. If you swap into an echo's life, you choose for it. Finding what you chose at each hour of the earlier ride, through its swaps, is only tested.

### Saves and links

**No ride is erased without a yes.** Every change to your rides goes through one step that saves it. Unless you've just said yes to a question, no change that's sent there drops a ride or a move, renumbers a ride, or alters a finished one. Dropping a later ride leaves all the others as they were. The saving itself is only tested: that it writes just that change, and refuses one that didn't start from the rides that are saved. That refusal is what protects your week from "Saddle up", and from a tab that has fallen behind. It's also only tested that a yes erases just what its question named.

**A friend gets your week.** A week that comes by chance has a number from 0 to 999999. The number in its link is read back as that week, where the same moves give the same weather, scenes and histories. Any one to six digits name a week, whatever their leading zeros, and nothing else does. It's only tested that `week` is found in the address, that "Saddle up" begins that week, and that the journals' words come out the same.

**A link tells nothing of what you chose.** It's the page's address, `?week=` and the number, and a later ride has the same link as the ride that it came from. It's only tested that the address is given without its own query or fragment, and that this link is what's copied and shown.

### How the rest is tested

Every other rule is only tested. The tests ride random weeks, and read back the page's figures and lists, the downloaded journals and some pixels of both canvases. They check that a saved week plays back as it did, that an entry shows on five sizes of screen, and that long names and twenty rides fit a phone.

The tests can't read words on a canvas, so they tell the signpost's two lines apart by length and color. They know the words for a full canteen, and for having or lacking a thing, from lists in stories/journal.tests. A browser that won't copy is a fake there, so a real refusal and the selecting of the link were tried by hand. Most of the artwork has only been looked at.

## The rest of the rules

### On the trail

- What a rider has changes what they meet. A letter leads to its addressee and an opal to a robber, so a trade can change the days ahead. No life has a scene twice.
- When other riders choose for themselves, they lean toward the temper of their last choice.
- Nobody dies, but low strength closes some options.
- A rider has one name everywhere, such as "the one who cut the wire for the calf, and on day 1 asked the postman the way". A journal names others from its own writer's side.

### At camp

- Difference is 4 points for each companion that only one of two riders has, 3 for a scar, 2 for a thing, 1 for a piece of news, and 1 for each measure of water or strength between them.
- A swap moves you, and leaves both lives whole. You take the other's pack, company, scars and journal.
- The letter leads to Ada, the key to shack nine and the fiddle to the wedding. On the trail and at camp, their words go by the life that's yours now, whichever pack they're in. At the ending they go by the rider who holds them. You can still trade for a thing whose scene is behind you.

### What a journal says

A story goes by what its rider had just before the choice. So an entry never changes, and reads the same on the screen, in any journal and in the downloaded file. In these cases the words differ, but not the outcome or the choice's name.

- To a rider who has the animal that a scene is about, the scene and each of its entries speak of a second one, which doesn't stay. The flood, the dust, the lightning and the robber bring an animal in just one entry, so only that entry does.
- If an option gives things that the rider already holds, the entry ends by naming each.
- With less than 2 water, cutting cards with the peddler is a bluff. With none, the apricot stones are planted without a drink.
- An entry says that the canteen was filled only if it leaves its rider with 6 water. With less than 3, the fire and the seep have other words.
- Only a rider who gives their last watch for the dog tells time by the sun.

### What the screen shows

- After a choice, the picture shows what that option leaves.
  - An animal that has joined you is no longer drawn where you found it. The calf, the dog, the mule, the ewes and the colt are gone after any option, but the crow leaves its tree only if you answer to Walter.
  - A balloon that's cut loose is gone, and so is an inspector who ran or got bored.
  - A fire that's beaten out leaves just the haystack, and the widow's wagon stands level once it's mended or lifted. A cleared windmill turns, and a telephone that's answered or listened in on stops ringing.
  - Anything else stays as it was found, even where its entry says otherwise.
- For someone who has asked for less motion, the whole picture holds still, including the windmill.
- After any choice or deal, the whole entry is on the screen, or its start if it's taller than the screen. The page scrolls only if it has to, and Enter goes on even when its button is out of sight.
- A tap shows the words that a mouse would find, including a trail's name on the map, and still picks a thing or presses a button. The words stay on the screen until the next tap or key, or until what they're about has gone.

### The ending

- The week's number, which is its seed, heads the ending.
- Any rider can be picked by their trail on the map. Where trails run together, another click picks the next.
- "Nights at the wire", in the table of riders, counts nights on either side of it. So a life that you left keeps the nights on which it was yours.
- "Your turnings" lists your fourteen choices as you rode them, whichever life was yours then, with your trades and swaps between.

### Going back

- Each open option that you declined is a button in "Your turnings". "Ride their way", under the picked rider, takes the option that made them, so the rider who set out first has no such button.
- Going back asks nothing. It starts a new ride of the same week, and takes the option at once.
- Every finished ride is kept, numbered from 1. With two or more, the ending lists them, and any can be opened. A later ride's place in that list, and the head of its file, say which ride and turning it came from. Ride 1's file has no such line.
- When you meet the same scene at the same day and hour as in the ride that you came from, the option that you took there is marked. That's so even if it's closed now, and whichever life is yours.
- An echo doesn't repeat your trades or swaps, and visits only if they're the most different. One who was made at the turning that you go back to, or after it, isn't carried over.
- An echo is marked with words such as "as you rode in ride 1" at camp, in the table, and over their fate and their journal, in the file too. They're rose in the picture, and red on the map.
- After each choice that follows the turning, a line says what the newest echo did, and whether you did that at that hour in the ride that you came from. The ending opens with that rider picked.
- While an echo's life is yours, it's neither marked nor colored. If it's the newest, there's no such line, and the ending opens beside the last visitor, as it does in ride 1.

### Sending a week

- "Send this week" copies the link and shows it under "Link copied", or under "Copy this link" if the browser won't copy. A click, a tap or Tab selects all of it.
- Whoever opens the link gets the title screen, which names the week, and "Saddle up" begins it as ride 1. Someone who has a week saved, even the same one, gets that screen too. For them, "Back to your week" leaves the link and returns to where they were.
- If `week` doesn't name a week, the page opens as it would without a link, and a title screen adds "That link doesn't name a week." The rest of the address is ignored, and so is a second `week`.
- A link is used once. Setting out, or going back to your week, takes it out of the address, along with any other query or fragment. So a reload keeps your place, and giving up leads to the ordinary title screen. A link that names no week goes as soon as there's a ride to show.

### Erasing

Each button that erases asks first, and says what will be lost. Declining, or pressing Escape, changes nothing.

- In a later ride, "Start over" drops only that ride, and returns to the ending that it came from. That holds until its own ending shows, so it holds between the last night's deal and "Ride in".
- Otherwise "Start over" erases all the week's rides, as "Ride another week" and "Ride this week again" do. With two or more rides, the question says how many.
- When a link is opened over a saved week, "Saddle up" erases that week. Its question says which week and how many rides will be lost.

### Saving, and several tabs

- Your place is kept in the browser. Only the seed and your moves are saved for each ride, along with which ride is open. Going back is a move, which holds the choices of the ride that it came from.
- A save in the old one-ride format, from before there was any going back, opens as ride 1.
- If the browser won't save, the page says so, and the ride goes on.
- A reload goes on to what's next, and the journal has the last move's words. After an afternoon's choice, what's next is to make camp, so those words are still on the screen.
- All tabs share the rides, and which one is open. When one tab moves or opens a ride, the others show that, and drop any open question, journal or pick. A tab that has missed a move catches up at its next one, and saves nothing over it.
- A tab in which a link to a week is still waiting is the exception. It stays on the title screen whatever the others do, and they don't hear of the link. Its question is still dropped when another tab moves.

## Limits

- A browser that's killed may lose the last minute's moves. Closing it in the usual way loses nothing.
- A save that can't be read gives the ordinary title screen, with no word of why, and "Saddle up" then asks nothing. The unread text is kept in the browser's storage, under `ride.unread`.
- High-contrast colors aren't catered for. With them, water and strength are hard to read, and nothing marks what only one of two riders has.
- Saves and links needn't outlast a change to what the stories do, and the proofs are about one version of the page. Even after one scene is added, a finished ride can come up unfinished and an old link can play differently, and the page doesn't say so.

## The code

Everything is in site/src, and a file's tests are beside it. The code calls each quarter of a day a *beat*, so a week has 28.

| Where | What's there |
|-|-|
| rules/ | The ride and most of the claims, with no page in them. Begin with ride.stet. The night is in camp.stet, going back in echo.stet, logbook.stet and shelf.stet, and the link in link.stet. |
| stories/book.stet | The scenes, which it gathers from strays.stet, travelers.stet, storms.stet and sequels.stet. Each option has its own words and effects, and says with `leaves` what the picture then shows. |
| The rest of stories/ | The page's other sentences, by subject: journal, camp, partings, earlier_rides, epilogue, roster and turnings. The downloaded file is in keepsake.stet, the words for a thing in uses.stet, and those for effects and needs in labels.stet. |
| picture/ | The two canvases, which are the panorama and the map. |
| game.stet, shots.stet | The page's state, and what the panorama shows for it. The one step that saves is `replace_rides`. |
| app.stet, views/ | The screens, with their fixed wording. Every question before erasing is in views/erasing.stet, beside what its yes erases. |
| rules/plod.tests, rules/wander.tests | Fixed and random rides for any test to start from. To *plod* is to take the first open option each time, and just talk at camp. |
| helpers.tests | What the page's tests share. |

Outside rules/, the claims on erasing are in app.stet, and the one on a new week's number is in game.stet. Those on words and the map are in partings.stet, roster.stet, turnings.stet and uses.stet in stories/, and in chart.stet and map.stet in picture/.

The page uses Stet's look, icons, dialog, tabs, tooltips, shortcuts and data table. The tooltips don't answer to a finger, so views/taps.stet shows the same words in Stet's floating panel.

It leaves extra/zoomable, since the map is redrawn to fit its width, and the table of riders reaches any trail that's hard to tap. It leaves toasts, since what a move did stays on the screen until you ride on, and a link has to stay to be selected. The riders at camp, your turnings and the rides aren't data tables, since they hold buttons and have nothing to sort or filter. The rides leave extra/tree_view too, since they're listed by number, and each says where it came from.

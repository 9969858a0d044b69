# Across the Long Fence

Ride seven days beside an endless fence, meeting storms, strays and stranded travelers. Each option that you decline goes on without you, as another rider on the far side of the wire. Every night the one least like you comes to your fire. You compare belongings, scars and news, and may trade one thing or, at a gate, swap places. You finish with two journals and a map of where you parted, on which any rider's trail can be picked.

Click an option, or press its number. At camp, pick one thing from each pack to trade. A week takes about ten minutes, and your place is kept in the browser.

    stet run --watch    # serves it at http://127.0.0.1:8080
    stet test           # runs the tests, most of the page's in Chromium
    stet prove          # proves the claims
    stet release        # writes the site to site/dist

It's written in Stet, whose pages are experimental. It needs Node 22.15 or later, and has been tried only in Chromium.

## The rules that it keeps

These are **proved**, for every week and every sequence of moves. The claims are in site/src/rules, and like all of Stet's, they're about calls that return.

- **One choice apart.** Any two riders have exactly the same history up to one scene, which they answered differently. That holds after trades and swaps too, and no move rewrites the past. Each open option that you decline is lived by a rider with your past.
- **The same weather.** Every rider's history has the same weather on the same day, and at dusk that weather's toll is applied to each of them.
- **The visitor is the most different.** No rider's difference from you is greater than the visitor's, and a tie goes to the one who has been riding longest. The difference is zero only for riders who are alike in everything.
- **A trade copies nothing.** What your pack gains the visitor's loses, and the other way round. No other pack changes, and nothing crosses the wire but things and news.

These are **only tested**:

- The points that make up a difference, what each weather and option does, and which deals are allowed on which nights.
- Which scene a rider meets, that the other riders take only options that are open to them, and that someone comes to the wire every night.
- The name of each choice, the journals, the epilogues, and saving.
- All that the page shows. The tests read back its figures and lists, the map's geometry, and some pixels of both canvases. Most of the artwork has only been looked at.

## What the brief left open

- **Difference** is 4 points for each companion that only one of two riders has, 3 for a scar, 2 for a thing, 1 for a piece of news, and 1 for each measure of water or strength between them.
- **Other riders choose for themselves** after they part from you, leaning toward the temper of their last choice. Only your choices make new riders, and an option that's closed to you makes none.
- **What a rider has changes what they meet.** A letter leads to its addressee, and an opal to a robber, so a trade can change the days ahead.
- **A trade is one thing for one different thing.** It's the only way to have two of something. News isn't an object: whatever else they do, the two at the wire each pass on one piece, and keep it too.
- **A swap moves you, and leaves both lives whole.** You take the other's pack, company, scars and journal. There are gates on nights 2, 5 and 7, and a swap takes the place of that night's trade.
- **Nobody dies.** Running out of water leaves a scar, and low strength closes some options.
- **Only the seed and your moves are saved.** Changing the stories changes how a saved ride plays back.

## The code

| In site/src | |
|-|-|
| rules/ | The ride and its claims, with no page in them. Begin with ride.stet |
| stories/ | The scenes, and the words of the journals |
| picture/ | The two canvases: the panorama and the map |
| game.stet, shots.stet | The page's state, and what the panorama shows for it |
| views/ | The screens |

The page uses Stet's look, icons, dialog, tabs, tooltips, shortcuts and data table. It leaves extra/zoomable, since the map is redrawn to fit its width and the table of riders reaches any trail that's hard to tap. It leaves toasts, since what a move did stays on the screen until you ride on. The riders at camp are two cards and not a data table, since there's nothing to sort or filter and their things are buttons.

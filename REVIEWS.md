# Reviews

## Second review, 2027-01-09: going back, and sending a week

"Week 30" is the ride with seed 30. To *plod* is to take the first open option each time, and just talk.

**Tried.** 900 later rides in 150 weeks, going back from random rides at random turnings, with trades and swaps. Nothing panicked, the journals before each turning were unchanged, names stayed distinct, and the one you were repeated you whenever they could. In Chromium, on the built site: week 30 from its link to the ending and through a later ride, 16 odd values of `week`, odd paths, a link over a saved week, Back and Forward around a link and its question, two tabs, full storage, double clicks and taps, a held Enter, the keyboard alone, the real clipboard allowed and refused, 20 rides on a phone, and 300 rides. No ride was lost, and no link gave the wrong week.

### Bugs

Just one, and it's small.

1. **A rider who still has a watch writes that they have none.** Plod week 30, but on night 4 trade the rope for father's watch, so that you have two. On the afternoon of day 5, choose "Buy the dog with father's watch". README.md says that a story fits what its rider had, so the entry shouldn't tell of going without one. It ended "I tell time by the sun now.", beside a pack that still showed "Father's watch".

### For the owner to decide

1. **Should saved rides and sent links outlast a change to the stories?** README.md says that such a change alters how a saved ride plays back. In a scratch copy, I added one scene at the end of the book, and opened a save with two finished rides of week 30. Each came up unfinished, on the morning of day 6, with no word of why, and so with no ending, map or list of rides. A link holds only the number, so an old one would change in the same way.
2. **Should the reader be told when their save can't be read?** I cut the last nine characters off that save. The page showed the ordinary title screen, and "Saddle up" began a new week without a question. The old text was kept in the browser under "ride.unread", which the page never mentions. I found no way to damage a save from the page itself.

## Independent review, 2027-01-09

**Tried.** 1,000 weeks of random choices, trades and swaps, checked against a separate count of difference and of things. The spec's three rules held in all of them, nothing panicked, and every option was reached. In Chromium: two tabs, a frozen tab, Back, reloads, full storage, double clicks, held keys, the keyboard alone, touch, a phone's width, a week of 30 riders, and clicks along the map's trails.

### Bugs, worst first

All seven have since been fixed.

1. **What was begun on one ride is done to the next.** At the end of a week, press "Start over" and leave the question open. In a second tab, press "Ride this week again" and make a choice. Now press "Give it up" in the first. The question was about the old week, so the new one should be kept. It was erased. Likewise an open journal came back by itself on the next ride, the camp offered a brass key that the new rider didn't have, and the map panicked when the hovered rider wasn't in the new week.
2. **A tab that missed another's save writes over it.** Open week 30 at its first scene, save day 7 without the tab being told, and click an option. README.md says that your place is kept. The save went back to day 1, and "Saddle up" on a stale title erased it too. This was seen only with the test browser's `is_heard: false`: real Chromium told the tab when it thawed or came Back.
3. **A click on a trail can pick someone else.** Plod week 30, and click the map at (960, 165), on the trail of the one who lay up by the dry tank and 6 pixels from any other. It opened the journal of the one who burned a fence post. In three weeks, 2 to 5% of such points did that. And though README.md says that any rider's trail can be picked, 70 of 1,000 weeks had one that no click reached: plod week 2, and try for the one who asked the postman the way, whose trail ends at (1040, 282).
4. **The rider you swapped with has 0 "Nights at the wire".** Plod week 30, swap on night 7, and open "Every rider". The one who took the postman's letter stood at the wire on all seven nights, as their journal says, and the table said 0.
5. **The camp promises news that doesn't cross.** Plod week 30 to the first camp, where you have no news. It said "you each pass on one piece of news", and you passed on none. That line was false on 5,102 of 7,000 nights.
6. **The forecast can't be read from the keyboard.** A mouse finds "Day 5: Dust, and a gate" on the banner's fifth icon. Tab never reached any of the seven.
7. **Picking the second of a pair lights up the first.** Plod week 30, but trade the watch for a rope on night 1. On night 3, click the second rope, which is the one that's marked as yours alone. It should show as picked, and the other one did. A click on that other one then dropped the pick.

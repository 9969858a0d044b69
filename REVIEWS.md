# Reviews

## Independent review, 2027-01-09

**Tried.** 1,000 weeks of random choices, trades and swaps, checked against a separate count of difference and of things. The spec's three rules held in all of them, nothing panicked, and every option was reached. In Chromium: two tabs, a frozen tab, Back, reloads, full storage, double clicks, held keys, the keyboard alone, touch, a phone's width, a week of 30 riders, and clicks along the map's trails.

"Week 30" is the ride with seed 30. To *plod* is to take the first open option each time, and just talk.

### Bugs, worst first

All seven have since been fixed.

1. **What was begun on one ride is done to the next.** At the end of a week, press "Start over" and leave the question open. In a second tab, press "Ride this week again" and make a choice. Now press "Give it up" in the first. The question was about the old week, so the new one should be kept. It was erased. Likewise an open journal came back by itself on the next ride, the camp offered a brass key that the new rider didn't have, and the map panicked when the hovered rider wasn't in the new week.
2. **A tab that missed another's save writes over it.** Open week 30 at its first scene, save day 7 without the tab being told, and click an option. README.md says that your place is kept. The save went back to day 1, and "Saddle up" on a stale title erased it too. This was seen only with the test browser's `is_heard: false`: real Chromium told the tab when it thawed or came Back.
3. **A click on a trail can pick someone else.** Plod week 30, and click the map at (960, 165), on the trail of the one who lay up by the dry tank and 6 pixels from any other. It opened the journal of the one who burned a fence post. In three weeks, 2 to 5% of such points did that. And though README.md says that any rider's trail can be picked, 70 of 1,000 weeks had one that no click reached: plod week 2, and try for the one who asked the postman the way, whose trail ends at (1040, 282).
4. **The rider you swapped with has 0 "Nights at the wire".** Plod week 30, swap on night 7, and open "Every rider". The one who took the postman's letter stood at the wire on all seven nights, as their journal says, and the table said 0.
5. **The camp promises news that doesn't cross.** Plod week 30 to the first camp, where you have no news. It said "you each pass on one piece of news", and you passed on none. That line was false on 5,102 of 7,000 nights.
6. **The forecast can't be read from the keyboard.** A mouse finds "Day 5: Dust, and a gate" on the banner's fifth icon. Tab never reached any of the seven.
7. **Picking the second of a pair lights up the first.** Plod week 30, but trade the watch for a rope on night 1. On night 3, click the second rope, which is the one that's marked as yours alone. It should show as picked, and the other one did. A click on that other one then dropped the pick.

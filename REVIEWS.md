# Reviews

## Third review, 2027-01-09: the words, the picture, and other screens and browser settings

"Week 30" is the ride with seed 30. To *plod* is to take the first open option each time, and just talk.

**Tried.** Every journal and epilogue of 500 weeks (150 plodded, 350 with random choices, trades and swaps), searched for words that don't fit the rider's water or pack. Nothing panicked, and no life had a scene twice. In Chromium, on the built or released site: the picture after a choice in each of the 28 scenes, 122 downloaded files against the page, every sort of the table, number keys behind each dialog and on other keyboards, a double tap through a dialog, widths from 320 to 3440, phones on their side, high contrast, less motion, blocked storage, a killed browser, and four minutes' memory at the ending. With storage blocked, the page says that it can't save, and the ride goes on.

### Bugs, worst first

Both are small, and in the words. They've since been fixed, and so has the second review's watch.

1. **The camp says that Ada is ahead when she's behind you.** Plod week 7, in which you give Ada her letter on day 3. On night 4, pick the visitor's letter. README.md says that nobody's life has a scene twice, so the page shouldn't promise her again. It said "Letter for Ada: she lives somewhere ahead. Pick one of yours." I gave the pliers for it and plodded to the end, and she never came. The key's "Fits a lock somewhere ahead" does the same: plod week 0, but leave shack nine locked on day 4, and point at your key that night. In 52 of the 150 plodded weeks, a visitor had such a letter or key to trade on one of the first six nights.
2. **A canteen that's "filled" is half empty.** Plod week 44 to the morning of day 5, when you have no water, and choose "Beat it out with your blanket". README.md says that a story fits what its rider had, so the words and the meter should agree. The entry said "The family filled my canteen", beside "+3 water" and a meter at 3 of 6. It fell short for 696 of the 3,413 riders who had that entry. So did the seep's "filled up", for 215 of 1,055.

### For the owner to decide

The second and third have since been done. The others are settled as limits, which README.md gives.

1. **Should your place outlast a browser that's killed?** I plodded week 30 at about five seconds a move, killed Chromium on the afternoon of day 6, and opened it again. It was night 3, with 11 of the 22 moves gone and no word of it. Another try went from night 3 back to day 1. That's about the last minute's moves each time. Closing the browser in the usual way lost nothing.
2. **Should the picture follow the entry for things other than animals?** In week 0, choose "Cut her loose" on the first morning. The professor "went up like a hymn", and the balloon is still drawn tied to the wire. The fire that you beat out still burns, and the wagon that you mended still lacks its wheel.
3. **Should a short phone scroll back to what a deal did?** At 375 by 553, plod week 30 and swap on night 7. The entry and the picture are both above the top of the screen, and "Ride in" is in view. At 390 by 664 the entry shows.
4. **Should the page suit the system's high-contrast colors?** With them on, plod week 30 to night 5. Water and strength are rows of empty rings, some a little darker, and nothing marks which things, scars or news only one of you has.

## Second review, 2027-01-09: going back, and sending a week

"Week 30" is the ride with seed 30. To *plod* is to take the first open option each time, and just talk.

**Tried.** 900 later rides in 150 weeks, going back from random rides at random turnings, with trades and swaps. Nothing panicked, the journals before each turning were unchanged, names stayed distinct, and the one you were repeated you whenever they could. In Chromium, on the built site: week 30 from its link to the ending and through a later ride, 16 odd values of `week`, odd paths, a link over a saved week, Back and Forward around a link and its question, two tabs, full storage, double clicks and taps, a held Enter, the keyboard alone, the real clipboard allowed and refused, 20 rides on a phone, and 300 rides. No ride was lost, and no link gave the wrong week.

### Bugs

Just one, and it's small. It has since been fixed.

1. **A rider who still has a watch writes that they have none.** Plod week 30, but on night 4 trade the rope for father's watch, so that you have two. On the afternoon of day 5, choose "Buy the dog with father's watch". README.md says that a story fits what its rider had, so the entry shouldn't tell of going without one. It ended "I tell time by the sun now.", beside a pack that still showed "Father's watch".

### For the owner to decide

Both have since been settled as limits, which README.md gives.

1. **Should saved rides and sent links outlast a change to the stories?** README.md says that such a change alters how a saved ride plays back. In a scratch copy, I added one scene at the end of the book, and opened a save with two finished rides of week 30. Each came up unfinished, on the morning of day 6, with no word of why, and so with no ending, map or list of rides. A link holds only the number, so an old one would change in the same way.
2. **Should the reader be told when their save can't be read?** I cut the last nine characters off that save. The page showed the ordinary title screen, and "Saddle up" began a new week without a question. The old text was kept in the browser under "ride.unread", which the page never mentions. I found no way to damage a save from the page itself.

## Independent review, 2027-01-09

**Tried.** 1,000 weeks of random choices, trades and swaps, checked against a separate count of difference and of things. The spec's three rules held in all of them, nothing panicked, and every option was reached. In Chromium: two tabs, a frozen tab, Back, reloads, full storage, double clicks, held keys, the keyboard alone, touch, a phone's width, a week of 30 riders, and clicks along the map's trails.

### Bugs, worst first

All seven have since been fixed.

1. **What was begun on one ride is done to the next.** At the end of a week, press "Start over" and leave the question open. In a second tab, press "Ride this week again" and make a choice. Now press "Give it up" in the first. The question was about the old week, so the new one should be kept. It was erased. Likewise an open journal came back by itself on the next ride, the camp offered a brass key that the new rider didn't have, and the map panicked when the hovered rider wasn't in the new week.
2. **A tab that missed another's save writes over it.** Open week 30 at its first scene, save day 7 without the tab being told, and click an option. README.md says that your place is kept. The save went back to day 1, and "Saddle up" on a stale title erased it too. This was seen only with the test browser's `is_heard: false`: real Chromium told the tab when it thawed or came Back.
3. **A click on a trail can pick someone else.** Plod week 30, and click the map at (960, 165), on the trail of the one who lay up by the dry tank and 6 pixels from any other. It opened the journal of the one who burned a fence post. In three weeks, 2 to 5% of such points did that. And though README.md says that any rider's trail can be picked, 70 of 1,000 weeks had one that no click reached: plod week 2, and try for the one who asked the postman the way, whose trail ends at (1040, 282).
4. **The rider you swapped with has 0 "Nights at the wire".** Plod week 30, swap on night 7, and open "Every rider". The one who took the postman's letter stood at the wire on all seven nights, as their journal says, and the table said 0.
5. **The camp promises news that doesn't cross.** Plod week 30 to the first camp, where you have no news. It said "you each pass on one piece of news", and you passed on none. That line was false on 5,102 of 7,000 nights.
6. **The forecast can't be read from the keyboard.** A mouse finds "Day 5: Dust, and a gate" on the banner's fifth icon. Tab never reached any of the seven.
7. **Picking the second of a pair lights up the first.** Plod week 30, but trade the watch for a rope on night 1. On night 3, click the second rope, which is the one that's marked as yours alone. It should show as picked, and the other one did. A click on that other one then dropped the pick.

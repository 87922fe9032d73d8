# Reviews

## 2027-01-08, of c583d11

I played the built page in Chromium, with a software GPU, by mouse, keys and an emulated touch screen, and not on a real phone. Places are measured from the king, with neighbors on land 1 apart.

I tried all six challenges with Start's carpenters; a random plan in each, whose score on the page matched the native build's; and Narrow bridges cut down to a winding tree (4,311 beats, skipped in 1.6 seconds). I also tried two tabs finishing together, a reload, refused storage, Clear and then Undo, No lanes and then Undo, a double click on Try again, held keys, typing in menus, drags that end on a button, pinches, canceled touches, windows from 1 by 1 to 3,000 by 200, and 350 random inputs. I saw no panic, wrong score or lost best, and no proved rule broken. I saw both bugs with a touch screen.

### Bugs, worst first

**1. A finger's short drag between two neighbors builds a different lane.**

- Input: on a touch screen of 768 by 1,024, with nothing saved, pick High Street. With Draw, drag a finger from (5, 0) to the neighbor at (5.5, 0.866), which is from pixel (425.7, 512) to (429.9, 519.2). Start, and Skip to end.
- Right: the lane between those two, who are people 1790 and 1866, and a score of 2,315. README.md says that a drag "joins each person who's nearest to the pointer to the next one", and Draw's hint is "Drag between neighbors to draw lanes and bridges". A mouse builds that lane in the same window, and so does a finger at 820 by 1,180.
- Seen: the purse pays for 1791 to 1866, which the finger never passed along, and the lane that was drawn is missing. The score is 2,329. The other three slanting drags from (5, 0) go wrong too: they build 1789 to 1865, 1638 to 1714, and nothing. On a phone of 844 by 390, the first drag builds 1866 to 1942.

**2. On a small phone, a challenge's controls cover the town or run off the screen.**

- Input: on a touch screen of 667 by 375, pick The landslide, and tap the middle of the ripple, at (-4.75, 6.5), which is pixel (311, 218).
- Right: the town and the ripple are in sight, and the tap builds the marked lane, as it does at 844 by 390. The owner's tickets say that "the controls still fit on a phone", and that challenges work on one.
- Seen: the controls take four rows, from y = 191 down, just under the king. They cover most of the town's southern half, and half of the ripple. The tap goes to the disabled Skip to end, and builds nothing. The same window without a touch screen has two rows, from y = 296.
- At 320 by 640 with a touch screen, Clear and Try again each stick out 10 pixels past the window's sides, and the controls begin at y = 349, where the town reaches down to 397.

### For the owner to decide

README.md names both of these, but they could hurt a player.

- **Start can be disabled with a full purse.** In The maze, cut once from (2.2, -12) to (2.3, 12). That cuts 48 starting lanes and leaves 30 in the purse. The headline ends "The purse can't pay for the carpenters.", and S does nothing, though redrawing the cut lanes would cost nothing. The same cut disables Start in every challenge but Narrow bridges. The ticket says that Start "now works when people are cut off". Should the carpenters fall back on the free lanes?
- **A wrong saved score is believed for good.** With `{"score":1,"plan":{"built":[],"cut":[]}}` stored under `best/maze`, that very plan scores 2,487, and the page says "Your best is still 1." No run can replace it, and the page has no way to clear it. Only a damaged or edited entry does this.

## 2027-01-08, a second look, of 09effd2

I looked where the review above didn't, again in Chromium with a software GPU and no real phone. I tried tooltips, the right button, both buttons at once, the wheel and the arrows in mid-drag, a pinch and then turning the phone, reduced motion, a destroyed GPU device, a crashed GPU process, Back, eleven odd saved entries, a processor slowed fourfold (the longest frame took 0.25 seconds), and four minutes of watching (memory stayed under 260 MB a process).

In native tests that I didn't commit, a drag or a tap between any two neighbors built just their lane. All 75,250 drags between people in different quarters and under 9 apart joined their ends, at four speeds. I also played 220 pictures of free play and some 2,600 plans, half of them in a search for slow ones, and saw none take more than a few thousand beats.

I saw no panic, wrong score or lost best. Both bugs are small, and both are with a mouse.

### Bugs, worst first

**3. Moving the view in the middle of a drag leaves a hole in the lane.**

- Input: at 920 by 660, with nothing saved, pick High Street and press + three times. With Draw, press at pixel (720, 261) and drag to (720, 330). With the button still down, press the down arrow twice, drag on to (720, 399), and release. Start, and Skip to end.
- Right: one unbroken street through people 1713, 1788, 1864, 1939 and 2015, which costs 4 and scores 2,254. README.md says that "the arrow keys move the view with any tool", and that a drag "joins each person who's nearest to the pointer to the next one". A drag over the same ground with no arrows, from (720, 261) to (720, 531), builds that street.
- Seen: it builds only 1713 to 1788 and 1939 to 2015, and scores 2,298. The two lanes that slid under the pointer are missing.

**4. In a challenge, a tooltip covers Start or Undo, and takes the click.**

- Input: at 1,280 by 720, pick High Street and tap (10.25, 0.43) with Draw. Rest the mouse on Undo for half a second, move it straight to the middle of Start, at pixel (777, 652), and click.
- Right: the run begins, since Start is enabled and the pointer is on it.
- Seen: Undo's tooltip lies over Clear, Start and Skip to end, and stays while the pointer is on it. The click only hides it, and it takes a second click to start. It's the same at 1,920 by 1,080. The other way round, Start's tooltip covers Undo, and a click there undoes nothing.

**More on bug 1: it affects Cut too.** On a touch screen of 768 by 1,024, in High Street, drag a finger with Cut from (5.5, -0.43) to (5.5, 0.43), straight across a street. Nothing is cut. A mouse in the same window cuts the street, which cuts off 32 people.

### For the owner to decide

- **The page can say that a hat is much farther away than it is.** In Narrow bridges, tap (11.5, -19.92) with Look. It says "Their own is 48 lanes away", and draws a thread to the king and back, though the hat is 3 lanes away. At (-37.7, -1.97) it says 12, of a hat that's next door along a lane. The count is too high for 1,015 of the 2,607 people whose hats have a way home. README.md says that the way "needn't be the shortest", but the page gives it as a distance. Should it count the shortest way, or use other words?
- **Paying for lanes can make the score worse.** The maze scores 2,487 untouched. One move with Draw from (1.6, -2) to (14.6, -7.2) costs 11, cuts nothing, and scores 2,804. Of the 288 bridges, 68 make it worse by themselves, such as the one under (-17.85, -5.31), at 2,588. README.md says only that "One new lane needn't help". Should the page say that one can hurt?
- **A tap on the purse spends from it, out of sight.** On a touch screen of 390 by 664, pick High Street and tap the words "30 left in the purse", at pixel (195, 411). They become 29, and the new lane is hidden behind the panel. The style sheet lets the pointer through on purpose, for drags. Should taps get through too?
- **Pausing gets ahead of the tempo.** In a run at Stroll, press 1 and then P, twenty times, a third of a second apart. That plays 20 beats in 6.7 seconds, where Stroll allows 10 even unpaused. README.md calls it proved that "Beats never run ahead of the tempo", but a pause finishes the beat, and the next then comes at once. No score changes, so perhaps only the sentence should.

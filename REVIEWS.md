# Reviews

## 2027-01-08, of c583d11

I played the built page in Chromium, with a software GPU, by mouse, keys and an emulated touch screen, and not on a real phone. Places are measured from the king, with neighbors on land 1 apart.

I tried all six challenges with Start's carpenters; a random plan in each, whose score on the page matched the native build's; and Narrow bridges cut down to a winding tree (4,311 beats, skipped in 1.6 seconds). I also tried two tabs finishing together, a reload, refused storage, Clear and then Undo, No lanes and then Undo, a double click on Try again, held keys, typing in menus, drags that end on a button, pinches, canceled touches, windows from 1 by 1 to 3,000 by 200, and 350 random inputs. I saw no panic, wrong score or lost best, and no proved rule broken. I saw both bugs with a touch screen.

### Bugs, worst first

**1. A finger's short drag between two neighbors builds a different lane.**

- Input: on a touch screen of 768 by 1,024, with nothing saved, pick High Street. With Draw, drag a finger from (5, 0) to the neighbor at (5.5, 0.866), which is from pixel (425.7, 512) to (429.9, 519.2). Start, and Skip to end.
- Right: the lane between those two, who are people 1790 and 1866, and a score of 2,315. README.md says that a drag "joins each person who's nearest to the pointer to the next one", and Draw's hint is "Drag between neighbors to draw lanes and bridges". A mouse builds that lane in the same window, and so does a finger at 820 by 1,180.
- Seen: the purse pays for 1791 to 1866, which the finger never passed along, and the lane that was drawn is missing. The score is 2,329. The other three slanting drags from (5, 0) go wrong too: they build 1789 to 1865, 1638 to 1714, and nothing. On a phone of 844 by 390, the first drag builds 1866 to 1942.

**2. On a small phone, a challenge's controls cover the town or run off the screen.**

- Input: on a touch screen of 667 by 375, pick The landslide, and tap the middle of the ripple, at (-4.75, 6.5), which is pixel (311, 218).
- Right: the town and the ripple are in sight, and the tap builds the marked lane, as it does at 844 by 390. The owner's tickets say that "the controls still fit on a phone", and that challenges work on one.
- Seen: the controls take four rows, from y = 191 down, just under the king. They cover most of the town's southern half, and half of the ripple. The tap goes to the disabled Skip to end, and builds nothing. The same window without a touch screen has two rows, from y = 296.
- At 320 by 640 with a touch screen, Clear and Try again each stick out 10 pixels past the window's sides, and the controls begin at y = 349, where the town reaches down to 397.

### For the owner to decide

README.md names both of these, but they could hurt a player.

- **Start can be disabled with a full purse.** In The maze, cut once from (2.2, -12) to (2.3, 12). That cuts 48 starting lanes and leaves 30 in the purse. The headline ends "The purse can't pay for the carpenters.", and S does nothing, though redrawing the cut lanes would cost nothing. The same cut disables Start in every challenge but Narrow bridges. The ticket says that Start "now works when people are cut off". Should the carpenters fall back on the free lanes?
- **A wrong saved score is believed for good.** With `{"score":1,"plan":{"built":[],"cut":[]}}` stored under `best/maze`, that very plan scores 2,487, and the page says "Your best is still 1." No run can replace it, and the page has no way to clear it. Only a damaged or edited entry does this.

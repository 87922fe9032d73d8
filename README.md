# The King's Hat

A gale has mixed up the hats of all 3,571 people on an island, and the king has the baker's cap. On every beat, neighbors swap hats along lanes. The hats follow a tree of routes that grows from the king, and the outermost people are settled first, so a picture comes clear from the shore inward. Then there's a festival, and another gale brings the next of six pictures.

    stet run     # serves it at http://127.0.0.1:8080, for a browser that has WebGPU
    stet test
    stet prove

## What you can do

- **Draw** (D) lanes and bridges, or **Cut** (C) them. The right button always cuts. Each gale wrecks one quarter's bridges, and a ripple marks a lane that would join some of those who are cut off. A lane that closes a loop can be a shortcut, so see how few beats you can finish in.
- **Undo** (Z, or Ctrl+Z, or Cmd+Z on a Mac) your latest change to the lanes.
- Blow a **Gust** (G) through the crowd, and watch the picture heal.
- **Look** (L) around, or tap anyone to follow their hat home. The page says how far away it is by the shortest walk along lanes, and how long its dotted route is if that's longer. Zoom in with the wheel or a pinch to see faces. Shift-drag or the arrow keys move the view with any tool.
- Pause (P) or change the tempo (1, 2, 3), show the routes (R), peek at the picture (K), start from other lanes, or call a new gale (N).
- With only a keyboard, Tab brings up a crosshair. The arrows then move it, Enter taps with the chosen tool, and Shift with an arrow drags. + and - zoom.
- Rest the mouse on a button for its tooltip, which lets a click through to whatever is under it.

The page opens in free play, where nothing is saved, so a reload begins afresh. A gale wrecks hand-drawn bridges like any others.

### Challenges

The Challenges menu has one for each picture, with its stars and best score, and Free play, which begins afresh. A challenge always starts from the same hats and lanes, just after a gale. Gust, Lanes and New gale are disabled throughout. No gale comes, and only Start sends for the carpenters.

- **Plan.** No beat is played, and new lanes are painted green. The purse holds 30, and each lane or bridge that the challenge didn't start with costs one. Cutting such a lane refunds it. Cutting a starting lane refunds nothing, and redrawing it is free. A drag pays for lanes in the order that it passes them, and skips those that it can't afford. The purse follows Undo, and **Clear** restores the starting lanes as one change. Any pick from the menu forgets earlier changes.
- **Start** (S) has the carpenters join anyone who's cut off, and the run then begins. It plays at the chosen tempo, or at Dance if paused. From then on Draw, Cut, Undo and Clear do nothing, even a drag that's under way. **Skip to end** finishes the run within a few seconds. **Try again** returns to planning, with the starting hats and the same plan and Undo history.
- **The score** is the count of beats when the last hat gets home, and the festival then lasts until you move on. The same lanes always give the same score, and a new lane can make a score worse. Finishing earns one star, and each target that you meet earns another.
- **The jam.** Back in planning, the five people who swapped most in the last finished run are marked, until your next pick from the menu. A tie goes to whoever is in the higher row, and then to whoever comes first in it.
- **The best** score and its plan are kept in the browser, and picking the challenge lays that plan out. Only a finished run with fewer beats replaces them, even with two tabs open. An entry that's damaged, or whose plan isn't allowed, is ignored. If saving fails, the best lasts until a reload.

| Challenge | It starts with | What helps | Marked lanes alone | Two stars | Three stars | A tested plan |
|-|-|-|-:|-:|-:|-:|
| The lost bridge | the town that a fresh page's first gale leaves | a way round the king | 2,697 | 2,100 | 1,500 | 1,359 |
| Five islands | no bridges at all | sharing the purse between bridges and the square | 2,705 | 2,200 | 1,700 | 1,505 |
| The maze | one winding tree | single lanes that save long detours | 2,487 | 2,200 | 1,900 | 1,775 |
| Narrow bridges | every lane on land, and three bridges | bridges, and nothing else | 1,180 | 850 | 600 | 517 |
| High Street | a street along each row, and just one across them | a second cross street | 2,333 | 1,900 | 1,600 | 1,572 |
| The landslide | 14 groups cut off, south of the king | repairs that are also shortcuts | 2,630 | 2,200 | 1,850 | 1,686 |

### Taps and drags

With Draw or Cut, a press that's released 0.75 or more from where it began is a drag, however few pixels that is. Neighbors on land are 1 apart. Such a drag changes the same lanes by finger as by mouse. A shorter press is a tap where it's released, unless it has moved more than a few pixels.

If the view moves during a drag with Draw or Cut, the next move or the release carries it on in a straight line to the place that's now under the pointer. It's still one change. A second finger ends the drag, and begins a pinch.

A straight drag from someone to their neighbor across a canal builds that bridge and no other lane, whether it's quick or slow. Nothing is drawn until it reaches the neighbor, is released, or leaves the bridge's site. The crosshair's drag is released with Shift.

Any other drag works as it does on land: it joins each person who's nearest to the pointer to the next one. So it crosses a canal where the nearest person changes banks, and still joins its two ends.

### Small screens

In any window from 320 by 640 or 640 by 320 upward, every button is in the window, and neither a button nor the purse's panel covers anyone while the whole island is in sight. The town moves up and shrinks if it has to, and stays put from planning to the result. In a challenge, a phone hides Gust, Lanes and New gale.

A press on the purse's panel changes no lane, at any zoom, though a drag that began on the town can pass under it. The banner at the top lets every press through to the town.

### The carpenters

In free play, if you only watch, the town gets as far as it can. Once it has stalled and been left alone for twelve seconds, its carpenters connect everyone to the king in one visit. They build one lane fewer than there are groups, and the lane that the ripple marks is among them. The rest come from the plan of the streets that the page began with. They remove no lane and move no hat, and even their largest visit doesn't freeze the page or make it flash.

In a challenge they come at Start, and only if someone is cut off. The headline offers them, and the run's headline says how many lanes they built.

- They build the lane that the ripple marks, then the one that it would mark next, and so on. They cut nothing and move no hat, and this visit doesn't freeze the page or make it flash either.
- Their lanes join the plan as if the player had drawn them. They look the same, stay after Try again, and are saved with a best.
- **They pay from the purse,** at the player's prices, so a starting lane that they rebuild is free. If it can't pay for the whole visit, they build nothing, Start is disabled, and the headline says why. The owner's ticket didn't mention the purse, so its limit of 30 was kept.

### Undo

- A change is one tap, one whole drag from press to release, one keyboard step of the crosshair's drag, one pick from the Lanes menu, or the carpenters' whole visit in a challenge. It counts only if it altered a lane.
- Undo puts the lanes back exactly as they were just before the latest change, so in free play it also removes whatever the carpenters have built since.
- It goes back through the last 50 changes. A held key undoes once, and there's no redo.
- It moves no hat and gives back no beat. The town carries on as it does after a stroke. It works while paused.
- A gale forgets all earlier changes. With nothing to undo, the button is disabled and the keys do nothing.

### Reduced motion

When the browser asks for reduced motion, a gale or a gust changes the hats where they stand, by a fade. Neither the hats nor the sky whirl, and nobody tosses a hat at the festival. Swaps still glide along their lanes, and the page still starts by itself. The setting changes only what's drawn, and never who wears which hat, or when.

## The rules

On each beat, the hat that's due to the outermost unsettled person takes one step along the tree. All the other swaps are suggested by traffic.stet, and the rules hold whatever it suggests. A person is settled once they, and everyone whom the routes reached after them, have their final hats. Anyone else's correct hat may be borrowed.

### Proved

The proofs are about the game's rules. What's drawn, the words on the page, and working out which lanes or people a tap, a drag or a key is aimed at are only tested.

These hold in free play, whatever the player does. The rules about beats hold in a challenge's run too.

- **Everyone wears exactly one hat,** and each hat is on exactly one head, even in the wind.
- **Nobody takes part in two swaps on one beat.** Each person keeps their hat or trades it along one lane, and each hat is sent gliding from its last wearer to its next. A frame plays no more beats than have fallen due, though a slow one may hold several. A pause finishes the beat, and the next is then due at once, so pausing and resuming can get ahead of the tempo.
- **Only a beat or the wind moves a hat.** Every gale leaves the king in the baker's cap, and a gust moves only the hats of those it catches.
- **A lane joins two neighbors,** and runs both ways. Draw never cuts a lane and Cut never draws one, and each changes just the lanes that were found under it. Unless the player asks, only a gale or a stalled town's carpenters change the lanes. A gale takes only bridges.
- **After a visit from the carpenters everyone is connected,** every lane that was there is still there, the marked lane is built, and no hat has moved. They come once a stalled town has been idle for twelve seconds, and they list one lane fewer than there are groups. Counting those seconds, and that the town gains just that many lanes, are only tested.
- **Undo puts the lanes back exactly as they were before the latest change,** for the last 50 changes, and leaves the hats, the beats and the picture alone. A stroke that alters no lane isn't a change, and nor is the carpenters' visit. Noticing where one tap or drag ends and the next begins is only tested.
- **Undo never brings back a bridge that a gale wrecked,** unless it had been built again since. Every gale leaves nothing to undo, and an Undo then does nothing at all.
- **If the lanes connect everyone and are left alone, every hat gets home,** and the festival begins, as long as the page keeps playing, unpaused, at up to 1,000 frames a second. If the town is in pieces, every hat that has a way home still gets there. Meanwhile no wind blows, no lane changes and no beat is dropped, and the festival never comes while a hat is astray. The proved limit is the population squared, or nearly 13 million beats. That it really takes a few thousand is only tested.
- **In each connected group, the outermost people are settled first.** Nobody who's waiting is farther out, by the shortest walk along lanes, than someone in the same group who's settled. Distance is measured from the king or, in a group that's cut off, from the person where its routes begin.
- **Whoever is settled is left in peace,** until the lanes change or the wind blows.
- **The count of people who are cut off from the king is right,** and the marked lane would join some of them. One is marked whenever there is such a lane.
- **A hat that you follow is given a way home** along lanes, whenever there is one. It needn't be the shortest, but **the hat's distance is that of the shortest walk along lanes.** Putting the two into words is only tested.
- **Obeying the player, playing a frame and writing the news never panic,** unless the count of beats fills 64 bits. Playing a frame always ends.
- **The right button picks Cut,** with any tool and even with Shift, unless another pointer is down, which makes it a pinch. That the press then cuts is only tested.
- **The game gets no commands but those from the page's controls,** and the page swaps no hats itself.

These hold in every challenge, whatever the player does. That a challenge has the same starting hats and lanes each time is only tested.

- **A plan never has more than 30 lanes that its challenge didn't start with.** The new lanes and the purse always come to 30, even after an Undo, a saved plan or the carpenters. A starting lane can always be redrawn, and the player is refused a new one only if the purse is empty. The order in which a drag pays, and that Undo brings back the previous plan, are only tested.
- **While planning, it's beat 0 and the hats are the starting ones,** with the king in the baker's cap. Gust, Lanes and New gale change nothing. After Start, Draw, Cut, Undo and Clear alter no lane, and Try again keeps the plan and its Undo history.
- **A run never begins with anyone cut off.** If everyone is connected, Start always begins the run, and builds nothing. Otherwise it either changes nothing, or has the carpenters join everyone first. They cut nothing, move no hat, and are one change in Undo's history. It's only tested that they build the ripple's lanes, in its order and with none to spare, and that Start is refused only when the purse can't pay for those.
- **From the same start, the same lanes always give the same score,** whoever built them, and whatever the order of drawing, the tempo, the pauses or a skip. It's the first beat on which every hat is home.
- **A run that's left alone gets every hat home,** as long as the page keeps playing, unpaused, and its festival lasts until the player moves on. A skip always gets nearer to the end. How long it takes was only measured: one or two seconds, and six for Narrow bridges cut down to one winding path.
- **A best is replaced just by a score with fewer beats,** so it never gets worse while its tab is open. Handing each finished run's score and plan to that rule, saving the best in the browser, and agreeing with other tabs are only tested.
- **The five who are marked have the highest counts of swaps,** with ties broken as above. Counting the swaps, and the busiest person's share of the beats, are only tested.

### Checked as it runs

- The island has from 1 to 10,000 people, when it's built.
- The first streets reach everyone, and neighbors list each other, when the world is built. The carpenters' proof rests on that.
- A frame counts for 0 to 0.25 seconds, on every step.
- A saved plan has at most 30 new lanes, all between neighbors, cuts only starting lanes, and connects everyone, each time that a new entry is read. Its score is believed if it's a whole number above 0, since checking it would take a whole run.

### Only tested

- The page keeps one world, and steps it once a frame at the chosen tempo.
- The suggestions are good ones. The ready-made lanes settle in fewer beats than there are people, which is far sooner than the proof promises, and many shortcuts make it much quicker. One new lane needn't help, and can make a score worse.
- The challenges' targets and stars, by playing the plans in the table, and that a skip or Try again fades the hats where they stand.
- Nothing panics in a challenge, in the controls, in the drawing or while the world is built, and carrying out an order or a Start ends.
- The people who are listed as neighbors stand side by side, or face each other across a canal.
- Finding the lanes under a tap or a drag, which is tried on all 288 bridges from both banks. Telling a tap from a drag, and that a finger and the mouse agree, even as the view moves.
- That the controls fit and cover nobody, which is tried in some 30 windows, with and without an emulated touch screen, and that tooltips take no clicks.
- That the wind really mixes the hats, which bridges a gale wrecks, which other lanes free play's carpenters build, that a large visit doesn't flash in either kind of play, and how long each phase lasts. How long Start takes was only measured: under 50 ms, even for a visit of 3,285 lanes.
- Reduced motion. Only the drawing is told of that setting, and the world never is.
- The keys, the crosshair, the wheel and the pinch, the words on the page, and what's drawn, including the streams' halos and the festival's toss of hats. app.tests looks at the pixels, on a GPU that's simulated in software. It hasn't been tried on a real one.

## The code

It's all in site/src. Start with rules/town.stet, and then world.stet, which plays it over time. watching.stet proves that every hat gets home as it's played. challenge/attempt.stet plays a challenge on a world, and game.stet holds either that or free play. carpenters.stet finds the carpenters' lanes in free play, and challenge/repairs.stet in a challenge. island/ says where things are, art/ has the pictures, draw/ has the shaders, and ui/ has the controls.

The page uses Stet's look, icons, menus, tooltips, shortcuts and gestures, and extra/zoomable's buttons and rules. It leaves out the `Zoomable` frame, which enlarges markup and takes every drag for panning, since here a drag draws and the GPU redraws at each scale. It has no toasts, since its news describes a state that lasts, and no dialog for a result, which would hide the picture. It uses `Storage` in place of a `storage.slot`, since an entry is checked against its own challenge before it's believed or replaced.

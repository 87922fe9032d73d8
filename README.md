# The King's Hat

The King's Hat is a puzzle about traffic, which you can also just watch. A gale has mixed up the hats of all 3,571 people on an island, and the king has the baker's cap. People can only swap hats with their neighbors, along lanes that you draw and cut. Seen from above, the hats form a picture as they get home, and your aim is to get them all there in as few beats as you can.

## Running it

You need Stet, and a browser that has WebGPU. Run this in the project's folder, and open http://127.0.0.1:8080.

    stet run

`stet prove` checks the proofs. `stet test` runs the tests, which need Chromium and take ten minutes or more.

## Your first challenge

This example uses the keyboard, so that you get just these scores. It assumes that you haven't played High Street before.

1. Open the **Challenges** menu, whose button has a trophy, and pick **High Street**. Each row of people has a street, but only one street runs across the rows, past the king.
2. Click **Start**, and watch the hats crowd into that street. Then click **Skip to end**. The result is "★☆☆ 2,333 beats".
3. Click **Try again**. The five busiest people are now ringed, and you have 30 in the purse to build a way round them.
4. Press Shift+Tab until a crosshair appears on the king. Press the right arrow 9 times and the up arrow 50 times, without holding either down.
5. Hold Shift and the down arrow until the page says "The purse is empty.", and let go. You've drawn a second street, in green.
6. Click **Start**, and then **Skip to end**. The result is "★★★ 1,574 beats", and the browser keeps it as your best.

With a mouse or a finger, you draw such a street by dragging down the town.

## The rules

### How the hats get home

A lane joins two neighbors and runs both ways, and one that crosses a canal is a bridge. Distances in the town are measured so that neighbors on land are 1 apart.

On each beat, some pairs of people swap hats along lanes. The hats follow a tree of routes that grows from the king, and a group that's cut off from him has a tree of its own. The hat that's due to the outermost unsettled person always takes one step along the tree, so the picture comes clear from the shore inward. A person is settled once they, and everyone whom the routes reached after them, have their final hats. Anyone else's correct hat may be borrowed.

If anyone is cut off, a ripple marks a lane that would join some of them. A lane that closes a loop can be a shortcut, but a new lane needn't help, and can even make a score worse. When every hat is home, the town holds a festival.

### The controls

| Control | Keys | What it does |
|-|-|-|
| **Draw** | D | It builds lanes and bridges. |
| **Cut** | C | It removes them. The right button cuts too, with any tool and even with Shift. |
| **Gust** | G | It blows the hats under it about, so that you can watch the picture heal. |
| **Look** | L | A drag moves the view, and a tap on someone follows their hat home. |
| **Undo** | Z, Ctrl+Z, or Cmd+Z on a Mac | It takes back your latest change to the lanes. |
| **Pause**, **Stroll**, **Dance**, **Gallop** | P, 1, 2, 3 | They set the tempo. |
| **Show the routes**, **Peek at the picture** | R, K | They lay the lanes bare, or show the finished picture. |
| **Lanes** | | It replaces all of the lanes with a ready-made set. |
| **New gale** | N | It calls the next gale at once. |
| **Start** | S | It begins a challenge's run. |

- The wheel, a pinch, or + and - zoom in far enough to see faces. Shift-drag or the arrow keys move the view with any tool.
- Tab brings up a crosshair, so that you can play with only a keyboard. The arrows then move it, and Enter taps with the chosen tool. Shift with an arrow drags, and letting go of Shift releases the drag.
- For a hat that you follow, the page gives its distance by the shortest walk along lanes. It also gives the length of its dotted route, if that's longer.
- A pause lets the beat finish, and the next is then due at once. So pausing and resuming can get ahead of the tempo.
- Resting the mouse on a button shows its tooltip, which lets a click through to whatever is under it.

### Taps and drags

With Draw or Cut, a press that's released 0.75 or more from where it began is a drag, however few pixels that is. Such a drag changes the same lanes by finger as by mouse. A shorter press is a tap where it's released, unless it has moved more than a few pixels. With Gust or Look, only the pixels count.

A drag with Draw joins each person who's nearest to the pointer to the next one. So it crosses a canal where the nearest person changes banks, and always joins its two ends. But a straight drag from someone to their neighbor across a canal builds that bridge and no other lane, whether it's quick or slow. Such a drag draws nothing until it reaches the neighbor, is released, or leaves the bridge's site.

If the view moves during a drag with Draw or Cut, the next move or the release carries the drag on in a straight line, to the place that's now under the pointer. A second pointer ends a drag and begins a pinch, whichever button it presses.

A press on the purse's panel changes no lane, at any zoom, though a drag that began on the town can pass under it.

### Undo

Undo puts the lanes back exactly as they were just before the latest change, and goes back through the last 50 changes. So in free play it also removes whatever the carpenters have built since. It moves no hat and gives back no beat, and the town carries on as it does after a stroke. It works while paused. A held key undoes once, and there's no redo.

Each of these is one change, as long as it alters a lane:

- a tap, or one whole drag from press to release, even if the view moves meanwhile;
- one keyboard step of the crosshair's drag;
- a pick from the Lanes menu;
- in a challenge, Clear, or the carpenters' whole visit.

A gale forgets all earlier changes, and so does any pick from the Challenges menu. With nothing to undo, the button is disabled and its keys do nothing.

### Free play

The page opens in free play. Nothing is saved there, so a reload begins afresh, as does picking Free play from the Challenges menu.

After each festival, a gale brings the next of six pictures. Every gale scatters the hats, leaves the king in the baker's cap, and wrecks one quarter's bridges, including any that you drew.

If you only watch, the town gets as far as it can, and then stalls. Once it has been left alone for twelve seconds more, its carpenters come.

### Challenges

There's one challenge for each picture, and the Challenges menu shows its stars and best score. A challenge always starts from the same hats and lanes, just after a gale. No other gale comes, and Gust, Lanes and New gale are disabled throughout.

- **First you plan.** No beat is played, and new lanes are painted green. The purse holds 30, and each lane or bridge that the challenge didn't start with costs one, which is refunded if you cut it. Cutting a starting lane refunds nothing, and redrawing it is free. A drag pays for lanes in the order that it passes them, and skips those that it can't afford. The purse follows Undo, and **Clear** restores the starting lanes.
- **Start begins the run,** once the carpenters have joined anyone who's cut off. It plays at the chosen tempo, or at Dance if the game was paused. From then on Draw, Cut, Undo and Clear do nothing, and nor does a drag that was under way. **Skip to end** finishes the run within a few seconds.
- **The score is the count of beats** when the last hat gets home, and the festival then lasts until you move on. The same lanes always give the same score. Finishing earns one star, and each target that you meet earns another.
- **Try again returns to planning,** with the starting hats, and the same plan and Undo history. The five people who swapped most in the last finished run are then ringed, until your next pick from the menu. A tie goes to whoever is in the higher row, and then to whoever comes first in it.
- **Your best score and its plan are kept** in the browser, and picking the challenge lays that plan out. Only a finished run with fewer beats replaces them, even with two tabs open. An entry is ignored if it's damaged, or if its plan isn't allowed. If saving fails, the best lasts until a reload.

| Challenge | It starts with | What helps | Marked lanes alone | Two stars | Three stars | A tested plan |
|-|-|-|-:|-:|-:|-:|
| The lost bridge | the town that a fresh page's first gale leaves | a way round the king | 2,697 | 2,100 | 1,500 | 1,359 |
| Five islands | no bridges at all | sharing the purse between bridges and the square | 2,705 | 2,200 | 1,700 | 1,505 |
| The maze | one winding tree | single lanes that save long detours | 2,487 | 2,200 | 1,900 | 1,775 |
| Narrow bridges | every lane on land, and three bridges | bridges, and nothing else | 1,180 | 850 | 600 | 517 |
| High Street | a street along each row, and just one across them | a second cross street | 2,333 | 1,900 | 1,600 | 1,572 |
| The landslide | 14 groups cut off, south of the king | repairs that are also shortcuts | 2,630 | 2,200 | 1,850 | 1,686 |

### The carpenters

The carpenters connect everyone to the king in one visit. They build one lane fewer than there are groups, beginning with the one that the ripple marks. They cut nothing and move no hat, and even their largest visit doesn't freeze the page or make it flash.

In free play, they take the rest of their lanes from the streets that the page began with.

In a challenge, they build the lane that the ripple would mark next, and so on. They come only at Start, and only if someone is cut off. The headline offers them beforehand, and then says how many lanes they built. Their lanes join the plan as if you had drawn them, so they look the same, stay after Try again, and are saved with a best. They pay from the purse at your prices, so a starting lane that they rebuild is free. If the purse can't pay for the whole visit, they build nothing, Start is disabled, and the headline says why.

### Small screens and reduced motion

In any window from 320 by 640 or 640 by 320 upward, every button is in the window. While the whole island is in sight, neither a button nor the purse's panel covers anyone. The town moves up and shrinks if it has to, and stays put from planning to the result. In a challenge, a phone hides Gust, Lanes and New gale.

When the browser asks for reduced motion, a gale or a gust changes the hats where they stand, by a fade. Neither the hats nor the sky whirl, and nobody tosses a hat at the festival. Swaps still glide along their lanes, and the page still starts by itself. The setting changes only what's drawn, and never who wears which hat, or when.

## Limits

- The banner at the top lets every press through to the town behind it. So when you've zoomed in, a tap there can buy a lane that you can't see.
- The zoom's buttons are 32 pixels across on a touch screen, where the toolbar's are at least 38.
- On a phone on its side, the banner's longest text can lie over the town's top rows.
- A saved score is believed if it's a whole number above 0, since checking it would take a whole run.
- The tests use a GPU that's simulated in software, and an emulated touch screen. The page hasn't been tried on real ones.

## What's proved, and what's only tested

The proofs are about the game: the hats, the beats, the lanes, the purse and the score. The page around it is only tested, which covers what's drawn, the words, the layout, and working out what a press or a key is aimed at.

### Proved

These hold in free play and in a challenge's run, whatever the player does.

- **Everyone wears exactly one hat,** and each hat is on exactly one head.
- **Nobody takes part in two swaps on one beat.** Each person keeps their hat or trades it along one lane, and each hat is sent gliding from its last wearer to its next.
- **A town that's being watched plays no more beats in a frame than have fallen due,** which may be several.
- **If the lanes connect everyone and are left alone, every hat gets home,** and the festival begins then and no sooner. Meanwhile no wind blows, no lane changes and no beat is dropped. This assumes that the page keeps playing, unpaused, at up to 1,000 frames a second.
- **In each connected group, the outermost people are settled first.** That goes by the shortest walk along lanes from the king, or from where a cut-off group's routes begin.
- **Whoever is settled is left in peace,** until the lanes change or the wind blows.
- **A lane joins two neighbors,** and runs both ways.
- **The count of people who are cut off is right.** A lane that would join some of them is marked whenever there is one.
- **A hat that you follow is given a way home** along lanes whenever there is one, and its distance is that of the shortest walk.

These hold in free play.

- **Only a beat or the wind moves a hat.** Every gale leaves the king in the baker's cap, and a gust moves only the hats of those it catches.
- **Even in a town that's in pieces, every hat that has a way home gets there,** on the same terms. In any town, that takes at most the population squared, or nearly 13 million beats.
- **Draw never cuts and Cut never draws,** and each changes just the lanes that were found under it.
- **Unless the player asks, only a gale or a stalled town's carpenters change the lanes.** A gale takes only bridges.
- **The carpenters leave everyone connected.** They come when a stalled town's count of idle seconds reaches twelve, and list one lane fewer than there are groups. They build the marked lane, keep every lane that was there, and move no hat.
- **Undo puts the lanes back exactly as they were before the latest change,** for the last 50 changes, and leaves the hats, the beats and the picture alone. A stroke that alters no lane isn't a change, and nor is the carpenters' visit.
- **Undo never brings back a bridge that a gale wrecked,** unless it had been built again since. After a gale, an Undo does nothing at all.
- **Obeying the player, playing a frame and writing the news never panic** before the count of beats fills 64 bits, and playing a frame always ends.

These hold in every challenge.

- **The new lanes and the purse always come to 30,** even after an Undo, a saved plan or the carpenters. A starting lane can always be redrawn, and a new one is refused only if the purse is empty.
- **While planning, it's beat 0 and the hats are the starting ones,** with the king in the baker's cap. Gust, Lanes and New gale change nothing.
- **After Start, Draw, Cut, Undo and Clear alter no lane.** Try again keeps the plan and its Undo history.
- **A run never begins with anyone cut off.** If everyone is connected, Start begins the run and builds nothing. Otherwise it either changes nothing, or has the carpenters join everyone first. They cut nothing, move no hat, and are one change in Undo's history.
- **From the same starting town, the same lanes always give the same score,** whoever built them, and whatever the order of drawing, the tempo, the pauses or a skip. It's the first beat on which every hat is home.
- **A skip always gets nearer to the end,** and the festival lasts until the player moves on.
- **A best is replaced just by a score with fewer beats,** so it never gets worse while its tab is open.
- **The five who are ringed have the highest counts of swaps,** with ties broken as the rules say.

These hold for the controls.

- **The right button picks Cut,** with any tool and even with Shift, when no other pointer is down.
- **The game gets no commands but those from the page's controls,** and the page swaps no hats itself.

### Checked as it runs

- The island has from 1 to 10,000 people.
- The first streets reach everyone, and neighbors list each other. The carpenters' proofs rest on that.
- A frame counts for 0 to 0.25 seconds.
- A saved plan has at most 30 new lanes, all between neighbors. It cuts only starting lanes, and connects everyone.

### Only tested

- **Speed.** The ready-made lanes settle in fewer beats than there are people, which is far sooner than the proof promises, and many shortcuts make it much quicker.
- **Time.** The page keeps one game, and steps it once a frame at the chosen tempo. The idle seconds are counted rightly, and each phase lasts as long as it should.
- **The island and the wind.** Those who are listed as neighbors stand side by side, or face each other across a canal. The wind really mixes the hats, and a gale wrecks just one quarter's bridges.
- **Presses and keys.** The page tells a tap from a drag, notices where each ends, and finds the lanes under it, which is tried on all 288 bridges from both banks. A finger and the mouse agree, even as the view moves. The right button's press cuts, and the keys, the crosshair, the wheel and the pinch work.
- **The carpenters' choices.** In free play, they pick the expected lanes from the first streets, and the town gains just as many as they list. In a challenge, they build the ripple's lanes, in its order and with none to spare, and Start is refused only when the purse can't pay for those.
- **Planning.** A challenge has the same starting hats and lanes each time, a drag pays in the order that it passes, and Undo brings back the previous plan.
- **Results.** The plans in the table and the example above earn their scores and stars. Each person's swaps are counted rightly, as is the busiest person's share of the beats.
- **Saving.** Each finished run's score and plan are offered as a best, the best is saved in the browser, and tabs agree on it.
- **The words and the drawing.** The words give a followed hat's distance and route rightly. The tests look at the pixels, including the streams' halos and the festival's toss of hats. A large visit from the carpenters doesn't flash, a skip or Try again fades the hats where they stand, and reduced motion changes only what's drawn.
- **The layout.** The controls fit and cover nobody in some 30 windows, with and without a touch screen, and tooltips take no clicks.
- **Panics elsewhere.** Nothing panics in a challenge, in the controls, in the drawing or while the world is built, and carrying out an order or a Start ends.

Two times were only measured. Start takes under 50 ms, even for a visit of 3,285 lanes. A skip takes one or two seconds, and six for Narrow bridges cut down to one winding path.

## The code

It's all in site/src, apart from the styles in site/style.css. The table is in a good order for reading it.

| Where | What's there |
|-|-|
| rules/ | town.stet plays one beat. traffic.stet suggests every swap but the outermost person's, and the rules hold whatever it suggests. walks.stet has the facts about walks that the proofs share. |
| island/ | It says where everyone stands, and which lanes a stroke is on. |
| world/ | The world plays a town over time. Its parts are its clock, its phases, the changes that the player and the wind make, and the staging of a challenge. |
| orders.stet, editor.stet | These have what the player can do to a town, and Draw, Cut and Undo for both kinds of play. |
| free_play.stet, carpenters.stet | Free play is a world and an editor of its lanes. Its carpenters work from the first streets. |
| challenge/ | attempt.stet is a world and an editor of the player's plan. repairs.stet has its carpenters, who follow the ripple. |
| watching.stet | It proves that every hat gets home, frame by frame, in both kinds of play. |
| game.stet, report.stet, app.stet | The game is free play or a challenge, the report puts it into words, and the page steps and draws it. |
| ui/ | pointer.stet and press.stet turn presses into strokes, looking.stet moves the view, and controls.stet passes the player's requests to the game. The rest are the page's bars, the crosshair and the saving of bests. |
| art/, draw/, camera.stet | These have the pictures, the shaders, and the fit of the town to the window. |

Most tests are beside the code that they test. app.tests looks at what's drawn, and ui/layout.tests tries the windows. Their helpers are in helpers.tests, challenge/helpers.tests and rules/helpers.tests, and in ui/helpers.tests for tests that open the page.

The page uses Stet's look, icons, menus, tooltips, shortcuts and gestures, and extra/zoomable's buttons and rules. It leaves out the `Zoomable` frame, which enlarges markup and takes every drag for panning, since here a drag draws and the GPU redraws at each scale. It has no toasts, since its news describes a state that lasts, and no dialog for a result, which would hide the picture. It uses `Storage` in place of a `storage.slot`, since an entry is checked against its own challenge before it's believed or replaced.

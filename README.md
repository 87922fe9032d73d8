# The King's Hat

A gale has mixed up the hats of all 3,571 people on an island, and the king has the baker's cap. On every beat, neighbors swap hats along lanes. The hats follow a tree of routes that grows from the king, and the outermost people are settled first, so a picture comes clear from the shore inward. Then there's a festival, and another gale brings the next of six pictures.

    stet run     # serves it at http://127.0.0.1:8080, for a browser that has WebGPU
    stet test
    stet prove

## What you can do

- **Draw** (D) lanes and bridges, or **Cut** (C) them. The right button always cuts. Each gale wrecks one quarter's bridges, and a ripple marks where a lane is most needed. A lane that closes a loop can be a shortcut, so see how few beats you can finish in.
- Blow a **Gust** (G) through the crowd, and watch the picture heal.
- **Look** (L) around, or tap anyone to follow their hat home. Zoom in with the wheel or a pinch to see faces. Shift-drag or the arrow keys move the view with any tool.
- Pause (P) or change the tempo (1, 2, 3), show the routes (R), peek at the picture (K), start from other lanes, or call a new gale (N).

If you only watch, the town gets as far as it can. Twelve seconds later, its carpenters build the missing lane.

## The rules

These are proved, for any town and any lanes, in site/src/rules:

- **Everyone wears exactly one hat,** and each hat is on exactly one head. The wind can't break this either.
- **Nobody takes part in two swaps on one beat.** Each pair is joined by a lane, the two get each other's hats, and nobody else's hat changes.
- **A lane joins two people who are listed as neighbors,** and runs both ways. Drawing or cutting one changes no other.
- **If the lanes connect everyone and are left alone, every hat gets home,** within n² beats for n people, as long as no wind blows. If the town is in pieces, every hat that has a way home still gets there.
- **Whoever is settled is left in peace,** until the lanes change or the wind blows. A person is settled once they, and everyone whom the routes reached after them, have their final hats. Anyone else's correct hat may be borrowed.

On each beat, the hat that's due to the outermost unsettled person takes one step along the tree. All the other swaps are suggested by traffic.stet, and the proofs hold whatever it suggests.

These are only tested:

- The tree reaches nearer people first, so that those whom it reaches last really are the outermost.
- The suggestions are good ones. The ready-made lanes settle in fewer beats than there are people, and many shortcuts make it much quicker. One new lane needn't help.
- Making the suggestions, and the rest of the page, doesn't panic.
- The people who are listed as neighbors stand side by side, or face each other across a canal.
- Strokes, gales, gusts, carpenters, festivals, the words on the page, and what's drawn. app.tests looks at the pixels, on a GPU that's simulated in software. It hasn't been tried on a real one.

## The code

It's all in site/src. Start with rules/town.stet, and then world.stet, which plays it over time. island/ says where things are, art/ has the pictures, draw/ has the shaders, and ui/ has the controls.

The page uses Stet's look, icons, menus, tooltips, shortcuts and gestures, and extra/zoomable's buttons and rules. It leaves out the `Zoomable` frame, which enlarges markup and takes every drag for panning, since here a drag draws and the GPU redraws at each scale. It has no toasts, since its news describes a state that lasts.

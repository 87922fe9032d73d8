@import "stet/look";
@palette { color: #ffc94a; gray: cool }

:root {
  --font-heading: "Iowan Old Style", Palatino, Georgia, serif;
  --radius: 10px;

  /* The bottom right corner that the zoom's buttons take. extra/zoomable makes the three of them
     2rem square, 0.25rem apart and 0.5rem from the window's edges. */
  --zoom-width: calc(3 * 2rem + 2 * 0.25rem + 0.5rem);
  --zoom-height: calc(2rem + 0.5rem);

  /* The toolbar's distances from the window's edges, and the space between its buttons. These are
     for a large screen, where it's centered and too short to reach the zoom's buttons. */
  --toolbar-left: 0.5rem;
  --toolbar-right: 0.5rem;
  --toolbar-bottom: 0.75rem;
  --toolbar-gap: 0.5rem;
}

/* ## The town */

html, body { height: 100%; margin: 0; overflow: hidden; background: #0d2f4c; }
main { position: fixed; inset: 0; background: #0d2f4c; }
canvas { position: absolute; inset: 0; width: 100%; height: 100%; touch-action: none; }
.no-gpu { position: absolute; inset: 45% 1rem auto; text-align: center; }
.tool-draw, .tool-cut, .tool-gust { cursor: crosshair; }
.tool-look { cursor: grab; }

.crosshair {
  position: absolute;
  z-index: 1;
  translate: -50% -50%;
  min-height: 0;
  padding: 0;
  border: none;
  border-radius: 50%;
  background: none;
  color: white;
  font-size: 1.75rem;
  filter: drop-shadow(0 0 1px black) drop-shadow(0 0 2px black);
  pointer-events: none;
}
.crosshair:not(:focus) { opacity: 0; }

/* ## The controls */

/* A tooltip may lie over another button, and mustn't take its click. */
.tip { pointer-events: none; }

/* The page measures where its top is, and camera.stet fits the town above that. */
.toolbar {
  position: absolute;
  inset: auto var(--toolbar-right) var(--toolbar-bottom) var(--toolbar-left);
  display: flex;
  flex-wrap: wrap;
  align-items: center;
  justify-content: center;
  gap: var(--toolbar-gap);
  pointer-events: none;
}
.toolbar > * { pointer-events: auto; }
.toolbar > .segmented, .toolbar > button { background: #0a1c30; border-color: transparent; }
.toolbar [aria-pressed="true"] { background: var(--primary); color: var(--primary-foreground); }

/* A challenge's bar has a row to itself. Its height mustn't depend on its words, or the town would
   move as they change. */
.toolbar > .challenge {
  flex: 1 0 100%;
  min-width: 0;
  display: flex;
  align-items: center;
  justify-content: center;
  gap: 0.4rem 0.5rem;
  pointer-events: none;
}
.standing {
  display: flex;
  flex-wrap: wrap;
  align-items: baseline;
  place-content: center;
  gap: 0 1rem;
  height: 2rem;
  padding: 0 0.75rem;
  border-radius: var(--radius);
  background: #0a1c30e8;
  font-size: 0.875rem;
  line-height: 1rem;
  text-align: center;
  color: #e4eef6;
  pointer-events: auto;
  touch-action: none;
}
.standing p { margin: 0; }
.standing strong, .stars { color: #ffd36e; }
.standing .spent strong { color: #ff9c8a; }
.best { margin-left: auto; padding-left: 1rem; white-space: nowrap; font-variant-numeric: tabular-nums; }
.moves { display: flex; gap: 0.25rem; }
.moves > button { pointer-events: auto; white-space: nowrap; }
.moves > button:not(.primary) { background: #0a1c30; border-color: transparent; }

/* ## The banner */

.banner {
  isolation: isolate;
  position: absolute;
  inset: 0.6rem 1.25rem auto;
  display: flex;
  justify-content: space-between;
  gap: 0.5rem 2rem;
  font-size: 0.875rem;
  color: #e4eef6;
  text-shadow: 0 1px 3px #04101c;
  pointer-events: none;
}

/* The sea darkens behind the words, so that a passing boat doesn't blot them out. */
.banner::before {
  content: "";
  position: absolute;
  inset: -0.6rem -1.25rem -1.5rem;
  z-index: -1;
  background: linear-gradient(#081c30e0, #081c3090 65%, transparent);
  mask-image: linear-gradient(90deg, black 30%, transparent 45% 55%, black 70%);
}

.banner > div { border-radius: var(--radius); transition: background 0.3s, box-shadow 0.3s; }
.zoomed .banner > div { background: #0a1c30e8; box-shadow: 0 0 0 0.45rem #0a1c30e8; }
.banner h1 { margin: 0; font-size: 1.6rem; line-height: 1.25; color: #ffd36e; }
.banner h1 small { font-size: 1rem; font-weight: normal; color: #e4eef6; }
.banner p { margin: 0; }
.jam { color: #ffa8dc; }
.tally { flex: 0 1 27rem; font-variant-numeric: tabular-nums; }
.tally progress { display: block; width: 100%; height: 4px; margin: 0.2rem 0; }
.count { display: flex; justify-content: space-between; align-items: baseline; }
.count strong { font-size: 1.1rem; color: #ffd36e; }
.beat, .gossip { font-size: 0.75rem; color: #b8cede; }

/* ## Screens, from the largest to the smallest
   A window gets every block that it matches, and the later one wins. ui/layout.tests tries windows
   on both sides of each size. */

/* A laptop or a desktop has room to show a challenge's result in larger words. */
@media (min-width: 1001px) {
  .result { font-size: 1.1rem; }
}

/* On a small laptop or less, the buttons keep only their icons, though a screen reader still has
   the words. */
@media (max-width: 1220px) {
  .toolbar .label { position: absolute; width: 1px; overflow: hidden; clip-path: inset(50%); }
}

/* On a tablet, or any touch screen with its larger buttons, the toolbar could reach the zoom's. So
   it stops short of them. */
@media (max-width: 850px), (pointer: coarse) {
  :root { --toolbar-right: calc(var(--zoom-width) + 0.5rem); }
}

/* A phone on its side has room for just two rows, so everything is packed closer. A challenge's row
   is above the zoom's buttons, and takes their width back. */
@media (max-width: 850px) and (orientation: landscape) {
  :root { --toolbar-left: 0.25rem; --toolbar-gap: 0.2rem; }
  .toolbar > .challenge {
    flex-basis: calc(100% + var(--zoom-width));
    margin-right: calc(-1 * var(--zoom-width));
  }
  .standing { gap: 0 0.6rem; font-size: 0.75rem; }
  .banner { font-size: 0.75rem; line-height: 1.3; }
  .banner h1 { font-size: 1.1rem; white-space: nowrap; }
  .banner h1 small { font-size: 0.875rem; }
}

/* An upright phone has height to spare, so things are stacked. The toolbar goes above the zoom's
   buttons, and has the whole width. */
@media (max-width: 750px) and (orientation: portrait) {
  :root { --toolbar-right: 0.5rem; --toolbar-bottom: calc(var(--zoom-height) + 1.5rem); }
  .banner, .toolbar > .challenge { flex-direction: column; }
  .banner::before { mask-image: none; }
  .tally { flex: none; }
  .standing { height: 2.5rem; }
}

/* A phone, either way up, has no room for the buttons that a challenge never uses. */
@media (max-width: 480px), (max-width: 850px) and (max-height: 480px) {
  .toolbar .free-play:disabled { display: none; }
  .moves > button { padding-inline: 0.5rem; }
}

/* On the narrowest phones, the toolbar is packed closer to the edges and to the zoom's buttons. */
@media (max-width: 380px) {
  :root {
    --toolbar-left: 0.25rem;
    --toolbar-right: 0.25rem;
    --toolbar-bottom: calc(var(--zoom-height) + 1rem);
    --toolbar-gap: 0.2rem;
  }
}

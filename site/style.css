@import "stet/look";
@palette { color: #ffc94a; gray: cool }

:root {
  --font-heading: "Iowan Old Style", Palatino, Georgia, serif;
  --radius: 10px;
}

html, body { height: 100%; margin: 0; overflow: hidden; background: #0d2f4c; }
main { position: fixed; inset: 0; background: #0d2f4c; }
canvas { position: absolute; inset: 0; width: 100%; height: 100%; touch-action: none; }
.no-gpu { position: absolute; inset: 45% 1rem auto; text-align: center; }
.tool-draw, .tool-cut, .tool-gust { cursor: crosshair; }
.tool-look { cursor: grab; }

.crosshair {
  position: absolute;
  z-index: 1;
  translate: -50% -50%;
  min-height: 0;
  padding: 0;
  border: none;
  border-radius: 50%;
  background: none;
  color: white;
  font-size: 1.75rem;
  filter: drop-shadow(0 0 1px black) drop-shadow(0 0 2px black);
  pointer-events: none;
}
.crosshair:not(:focus) { opacity: 0; }

/* A tooltip may lie over another button, and mustn't take its click. */
.tip { pointer-events: none; }

.toolbar {
  position: absolute;
  inset: auto 0.5rem 0.75rem;
  display: flex;
  flex-wrap: wrap;
  align-items: center;
  justify-content: center;
  gap: 0.5rem;
  pointer-events: none;
}
.toolbar > * { pointer-events: auto; }
.toolbar > .segmented, .toolbar > button { background: #0a1c30; border-color: transparent; }
.toolbar [aria-pressed="true"] { background: var(--primary); color: var(--primary-foreground); }

/* A challenge's bar has a row to itself. The town is fitted above it, so its height mustn't depend on its words. */
.toolbar > .challenge {
  flex: 1 0 100%;
  min-width: 0;
  display: flex;
  align-items: center;
  justify-content: center;
  gap: 0.4rem 0.5rem;
  pointer-events: none;
}
.standing {
  display: flex;
  flex-wrap: wrap;
  align-items: baseline;
  place-content: center;
  gap: 0 1rem;
  height: 2rem;
  padding: 0 0.75rem;
  border-radius: var(--radius);
  background: #0a1c30e8;
  font-size: 0.875rem;
  line-height: 1rem;
  text-align: center;
  color: #e4eef6;
  pointer-events: auto;
  touch-action: none;
}
.standing p { margin: 0; }
.standing strong, .stars { color: #ffd36e; }
.standing .spent strong { color: #ff9c8a; }
.best { margin-left: auto; padding-left: 1rem; white-space: nowrap; font-variant-numeric: tabular-nums; }
.moves { display: flex; gap: 0.25rem; }
.moves > button { pointer-events: auto; white-space: nowrap; }
.moves > button:not(.primary) { background: #0a1c30; border-color: transparent; }

/* The sea darkens behind the words, so that a passing boat doesn't blot them out. */
.banner::before {
  content: "";
  position: absolute;
  inset: -0.6rem -1.25rem -1.5rem;
  z-index: -1;
  background: linear-gradient(#081c30e0, #081c3090 65%, transparent);
  mask-image: linear-gradient(90deg, black 30%, transparent 45% 55%, black 70%);
}

.banner {
  isolation: isolate;
  position: absolute;
  inset: 0.6rem 1.25rem auto;
  display: flex;
  justify-content: space-between;
  gap: 0.5rem 2rem;
  font-size: 0.875rem;
  color: #e4eef6;
  text-shadow: 0 1px 3px #04101c;
  pointer-events: none;
}
.banner > div { border-radius: var(--radius); transition: background 0.3s, box-shadow 0.3s; }
.zoomed .banner > div { background: #0a1c30e8; box-shadow: 0 0 0 0.45rem #0a1c30e8; }
.banner h1 { margin: 0; font-size: 1.6rem; line-height: 1.25; color: #ffd36e; }
.banner h1 small { font-size: 1rem; font-weight: normal; color: #e4eef6; }
.banner p { margin: 0; }
.jam { color: #ffa8dc; }
.tally { flex: 0 1 27rem; font-variant-numeric: tabular-nums; }
.tally progress { display: block; width: 100%; height: 4px; margin: 0.2rem 0; }
.count { display: flex; justify-content: space-between; align-items: baseline; }
.count strong { font-size: 1.1rem; color: #ffd36e; }
.beat, .gossip { font-size: 0.75rem; color: #b8cede; }

@media (min-width: 1001px) {
  .result { font-size: 1.1rem; }
}

/* In a narrow window the buttons keep only their icons, though a screen reader still has the words. */
@media (max-width: 1220px) {
  .toolbar .label { position: absolute; width: 1px; overflow: hidden; clip-path: inset(50%); }
}

@media (max-width: 850px), (pointer: coarse) {
  .toolbar { right: 7.5rem; }
}

/* A phone that's on its side has room for just two rows, and a challenge's may pass over the zoom's buttons. */
@media (max-width: 850px) and (orientation: landscape) {
  .toolbar { left: 0.25rem; gap: 0.2rem; }
  .toolbar > .challenge { flex-basis: calc(100% + 7rem); margin-right: -7rem; }
  .standing { gap: 0 0.6rem; font-size: 0.75rem; }
  .banner { font-size: 0.75rem; line-height: 1.3; }
  .banner h1 { font-size: 1.1rem; white-space: nowrap; }
  .banner h1 small { font-size: 0.875rem; }
}

@media (max-width: 750px) and (orientation: portrait) {
  .toolbar { inset: auto 0.5rem 4rem; }
  .banner, .toolbar > .challenge { flex-direction: column; }
  .banner::before { mask-image: none; }
  .tally { flex: none; }
  .standing { height: 2.5rem; }
}

/* A phone has no room for the buttons that a challenge never uses. */
@media (max-width: 480px), (max-width: 850px) and (max-height: 480px) {
  .toolbar .free-play:disabled { display: none; }
  .moves > button { padding-inline: 0.5rem; }
}

@media (max-width: 380px) {
  .toolbar { inset: auto 0.25rem 3.5rem; gap: 0.2rem; }
}

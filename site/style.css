@import "stet/look";
@palette { color: #ffc94a; gray: cool }

:root {
  --font-heading: "Iowan Old Style", Palatino, Georgia, serif;
  --radius: 10px;
}

html, body { height: 100%; margin: 0; overflow: hidden; background: #0d2f4c; }
main { position: fixed; inset: 0; background: #0d2f4c; }
canvas { position: absolute; inset: 0; width: 100%; height: 100%; touch-action: none; }
.no-gpu { position: absolute; inset: 45% 1rem auto; text-align: center; }
.tool-draw, .tool-cut, .tool-gust { cursor: crosshair; }
.tool-look { cursor: grab; }

.toolbar {
  position: absolute;
  inset: auto 0.5rem 0.75rem;
  display: flex;
  flex-wrap: wrap;
  align-items: center;
  justify-content: center;
  gap: 0.5rem;
  pointer-events: none;
}
.toolbar > * { pointer-events: auto; }
.toolbar > .segmented, .toolbar > button { background: #0a1c30; border-color: transparent; }
.toolbar [aria-pressed="true"] { background: var(--primary); color: var(--primary-foreground); }

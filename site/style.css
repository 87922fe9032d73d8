@import "stet/look";
@palette { color: #ffc94a; gray: cool }

:root {
  --font-heading: "Iowan Old Style", Palatino, Georgia, serif;
  --radius: 10px;
}

html, body { height: 100%; margin: 0; overflow: hidden; background: #0d2f4c; }
main { position: fixed; inset: 0; background: #0d2f4c; }
canvas { position: absolute; inset: 0; width: 100%; height: 100%; touch-action: none; }
.no-gpu { position: absolute; inset: 45% 1rem auto; text-align: center; }

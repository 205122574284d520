@import "stet/look";
@palette { color: #2fc4cf }

:root {
  --font-size: 14px;
  --ink: #0b2440;
  --glass: rgb(9 20 42 / 0.82);
}

body { margin: 0; background: #131a30; }

.stage { position: relative; height: 100dvh; overflow: clip; user-select: none; }
.stage canvas { display: block; width: 100%; height: 100%; touch-action: none; }
.tool-scatter { cursor: crosshair; }
.tool-move_sea { cursor: ns-resize; }
.no-gpu { position: absolute; top: 40%; left: 50%; translate: -50%; }

/* A small window has no room for controls on the picture, so they go above and below it. */
@media (max-width: 1099px), (max-height: 599px) {
  .stage { width: 100%; height: auto; aspect-ratio: 640 / 370; min-height: 18rem; max-height: 85dvh; }
}

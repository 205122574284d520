.curve { --stand: rgb(159 227 230 / 0.2); padding: 0.35rem 0.9rem; font-size: 0.75rem; color: var(--faint); user-select: none; }
header { display: flex; align-items: center; justify-content: space-between; gap: 0.5rem; }
button { display: flex; align-items: center; gap: 0.2rem; width: auto; min-height: 1.5rem; font-size: 0.82rem; white-space: nowrap; color: #dbe4f5; }
.legend { display: flex; align-items: center; gap: 0.35rem; white-space: nowrap; }
.legend i { width: 0.9rem; height: 0.7rem; }
.legend i, .stand { background: var(--stand); }

.plot { position: relative; height: 4.6rem; margin: 0.5rem 0.7rem 1.2rem 2.5rem; cursor: ew-resize; touch-action: none; }
/* A press just outside it counts too. */
.plot::before { content: ""; position: absolute; inset: -0.3rem -1.2rem -1.2rem; }
.plot > * { position: absolute; pointer-events: none; }
.stand { top: 0; bottom: 0; }
.height, .date { font-size: 0.68rem; line-height: 0; font-variant-numeric: tabular-nums; white-space: nowrap; }
.height { left: -2.5rem; right: 0; display: grid; grid-template-columns: 2.2rem 1fr; gap: 0.3rem; text-align: right; }
.height::after { content: ""; border-top: 1px solid rgb(255 255 255 / 0.12); }
.date { top: calc(100% + 0.85rem); translate: -50%; }
.date::before { content: ""; position: absolute; top: -0.85rem; left: 50%; height: 0.25rem; border-left: 1px solid; }

.plot svg { inset: 0; width: 100%; height: 100%; overflow: visible; }
polyline { fill: none; stroke: white; stroke-width: 2.5px; stroke-linejoin: round; stroke-linecap: round; vector-effect: non-scaling-stroke; }
polyline.aged { stroke: url(#ages); stroke-width: 5px; }

.cursor { top: -0.2rem; bottom: 0; width: 2px; translate: -50%; color: white; background: currentColor; }
.cursor::after { content: ""; position: absolute; bottom: 0; left: 50%; width: 0.7rem; height: 0.7rem; border-radius: 50%; background: inherit; translate: -50% 40%; }
.cursor.past { color: var(--past); }

/* The year in which the card's coral or silt was built. */
.built { top: -0.2rem; bottom: 0; border-left: 2px dotted white; translate: -50%; }
.built b { position: absolute; bottom: 100%; padding: 0 0.35rem; border-radius: 1rem; font-style: normal; line-height: 1.3; color: var(--ink); background: white; translate: -50%; }

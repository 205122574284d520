@import "stet/look";
@palette { color: #2fc4cf; gray: cool }

:root {
  /* The controls grow with the picture, so that the panel stays on the rock. */
  font-size: clamp(75%, min(2vh, 1.16vw), 150%);
  --font-size: 0.875rem;
  --spacing: 0.25rem;
  --ink: #0b2440;
  --faint: #aab8d0;
  --past: #ffd27a;
  --glass: rgb(9 17 38 / 0.8);
}

body, main { min-height: 100dvh; margin: 0; background: #131a30; }

.stage { position: relative; height: 100dvh; overflow: clip; user-select: none; }
.stage canvas { display: block; width: 100%; height: 100%; touch-action: none; }
.tool-sow { cursor: crosshair; }
.tool-move_sea { cursor: ns-resize; }
.tool-pan { cursor: grab; }
.help { width: 36rem; }
.help h2 { outline: none; }
.help li + li { margin-top: 0.4rem; }
.floating-panel.bare { padding: 0; border: none; background: none; box-shadow: none; pointer-events: none; }
/* A tip covers other controls, so a press goes through it. */
.floating-panel.tip { pointer-events: none; }
.no-gpu { position: absolute; top: 40%; left: 50%; translate: -50%; }

.hint {
  position: absolute;
  inset: 0.8rem 0.8rem auto;
  width: fit-content;
  margin: 0 auto;
  padding: 0.45rem 1.1rem;
  border-radius: 2rem;
  color: white;
  background: var(--glass);
  pointer-events: none;
}

/* Why nothing was planted goes under the hint, and a press reaches the picture through it. */
.toasts { --toasts-inset: 3.2rem 0.8rem auto; margin-inline: auto; }
.toasts, .toast { pointer-events: none; }
.toast button { pointer-events: auto; }
.toast [aria-label="Dismiss"] { display: none; }

/* It stops short of the gauge, and the picture can be reached through its gaps. */
.dock { position: absolute; inset: auto 7rem 0.9rem 0.9rem; display: flex; align-items: end; gap: 0.6rem; pointer-events: none; }
.panel, .curve { border-radius: 0.9rem; background: var(--glass); pointer-events: auto; }
.curve.unfolded { flex: 0 1 33rem; }

.panel {
  display: grid;
  grid-template-columns: minmax(0, 1fr);
  gap: 0.5rem;
  width: 26rem;
  padding: 0.8rem 0.9rem;
}
.panel .segmented { background: rgb(255 255 255 / 0.07); }
.panel button { color: #dbe4f5; }
.panel [aria-pressed="true"] { color: var(--ink); background: #d9f6f5; }

.dot { display: inline-block; flex: none; width: 0.6rem; height: 0.6rem; border-radius: 50%; background: var(--kind); }
.kind-branching { --kind: #ff4f6e; }
.kind-domed { --kind: #ffb52e; }
.kind-plate { --kind: #8468ff; }

/* A small window has no room for controls on the picture, so they go below it. */
@media (max-width: 1099px), (max-height: 599px) {
  :root { font-size: 100%; }
  .stage { height: clamp(18rem, 100vw * 370 / 640, 85dvh); }
  /* The curve goes beside the controls, or else next to the picture that it changes. */
  .dock { position: static; flex-wrap: wrap-reverse; align-items: start; justify-content: center; gap: 0; }
  .panel, .curve, .curve.unfolded { flex: 1 1 24rem; min-width: 0; max-width: 32rem; background: none; }
}

/* A phone's picture takes all the height that's left, for room to zoom into. */
@media (max-width: 599px) {
  main { display: flex; flex-direction: column; }
  .stage { flex: 1 0 18rem; height: auto; }
  .stage canvas { position: absolute; }
  .toasts { --toasts-inset: 5.4rem 0.8rem auto; }
}

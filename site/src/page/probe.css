#spot { position: absolute; width: 1px; height: 1px; pointer-events: none; }

.crosshair::before {
  content: "";
  position: absolute;
  inset: -0.55rem;
  border: 2px solid white;
  border-radius: 50%;
  background: radial-gradient(white 1.5px, var(--ink) 2px 2.5px, transparent 3px);
  box-shadow: 0 0 0 1.5px var(--ink), inset 0 0 0 1px var(--ink);
}

.probe {
  display: grid;
  padding: 0.45rem 0.7rem;
  border-radius: 0.5rem;
  font-size: 0.8rem;
  line-height: 1.35;
  width: max-content;
  max-width: calc(100vw - 1.5rem);
  color: #d5e0f2;
  background: var(--glass);
}
b { color: white; }

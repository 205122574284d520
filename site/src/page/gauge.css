.gauge { position: absolute; inset: 0 0 0 auto; font-variant-numeric: tabular-nums; }
.mark, .handle { position: absolute; right: 0; translate: 0 -50%; white-space: nowrap; }

.mark {
  display: flex;
  align-items: center;
  gap: 0.4rem;
  font-size: 0.75rem;
  color: white;
  text-shadow: 0 0 3px var(--ink), 0 0 6px var(--ink);
  pointer-events: none;
}
.mark::after { content: ""; width: 0.7rem; border-top: 1px solid; }

.handle {
  display: flex;
  align-items: center;
  justify-content: space-between;
  width: 6.2rem;
  padding: 0.45rem 0.6rem;
  border-radius: 2rem 0 0 2rem;
  font-weight: 600;
  color: var(--ink);
  background: white;
  box-shadow: 0 2px 10px rgb(0 20 50 / 0.35);
  cursor: ns-resize;
  touch-action: none;
}

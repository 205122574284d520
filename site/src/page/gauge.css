.gauge { position: absolute; inset: 0 0 0 auto; font-variant-numeric: tabular-nums; }
.mark, .handle { position: absolute; right: 0; translate: 0 -50%; white-space: nowrap; }

.mark {
  display: flex;
  align-items: center;
  gap: 0.4rem;
  font-size: 0.75rem;
  color: white;
  padding-left: 0.4rem;
  border-radius: 1rem 0 0 1rem;
  background: rgb(9 40 90 / 0.4);
  pointer-events: none;
}
.mark::after { content: ""; width: 0.7rem; border-top: 1px solid; }

.handle {
  display: flex;
  align-items: center;
  justify-content: space-between;
  width: 6.2rem;
  padding: 0.45rem 0.6rem;
  border-radius: 2rem 0 0 2rem;
  font-weight: 600;
  color: var(--ink);
  background: white;
  box-shadow: 0 2px 10px rgb(0 20 50 / 0.35);
  cursor: ns-resize;
  touch-action: none;
}
.handle[aria-disabled="true"] { opacity: 1; background: var(--past); cursor: not-allowed; }

@media (max-width: 599px) {
  .mark { font-size: 0.6rem; }
  .handle { width: 4.3rem; padding-inline: 0.25rem; font-size: 0.7rem; }
}

.probe {
  position: absolute;
  display: grid;
  padding: 0.45rem 0.7rem;
  border-radius: 0.5rem;
  font-size: 0.8rem;
  line-height: 1.35;
  white-space: nowrap;
  color: #d5e0f2;
  background: var(--glass);
  translate: var(--across, 1.4rem) var(--down, calc(-100% - 1.4rem));
  pointer-events: none;
}
.on-left { --across: calc(-100% - 1.4rem); }
.below { --down: 1.4rem; }
b { color: white; }

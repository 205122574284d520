.spot { position: absolute; width: 1px; height: 1px; pointer-events: none; }

.probe {
  display: grid;
  padding: 0.45rem 0.7rem;
  border-radius: 0.5rem;
  font-size: 0.8rem;
  line-height: 1.35;
  white-space: nowrap;
  color: #d5e0f2;
  background: var(--glass);
}
b { color: white; }

.landform {
  position: absolute;
  padding: 0.1rem 0.6rem;
  border-radius: 1rem;
  font: italic clamp(0.7rem, 1.1vw, 1.1rem) / 1.4 Georgia, serif;
  white-space: nowrap;
  color: var(--ink);
  background: rgb(255 255 255 / 0.85);
  translate: -50% calc(-100% - 1.4em);
  pointer-events: none;
}

.landform::after { content: ""; position: absolute; top: 100%; left: 50%; height: 1.2em; border-left: 1px solid white; }

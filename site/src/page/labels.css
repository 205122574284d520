/* Each part is dark with a white halo, so that it shows against both clouds and deep water. */
.landform, .landform::before, .landform::after { position: absolute; box-shadow: 0 0 0 1.5px white; }

.landform {
  --stem: 1.4em;
  padding: 0.1rem 0.6rem;
  border: 1px solid;
  border-radius: 1rem;
  font: italic clamp(0.7rem, 1.1vw, 1.1rem) / 1.4 Georgia, serif;
  white-space: nowrap;
  color: var(--ink);
  background: rgb(255 255 255 / 0.85);
  translate: -50% calc(-100% - var(--stem));
  pointer-events: none;
}

/* The stem, and a dot on the place that it points at. */
.landform::before, .landform::after { content: ""; top: calc(100% + 1px); left: 50%; background: currentColor; }
.landform::before { width: 2px; height: var(--stem); translate: -50%; }
.landform::after { width: 0.5em; height: 0.5em; border-radius: 50%; translate: -50% calc(var(--stem) - 50%); }

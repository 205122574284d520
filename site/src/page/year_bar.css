header { display: flex; align-items: center; gap: 0.4rem; }
hgroup { flex: 1; display: block; }
h1 { margin: 0; font: italic 1.05rem/1.2 Georgia, serif; color: #9fe3e6; }
.year { margin: 0; font-size: 1.45rem; line-height: 1.25; font-weight: 600; font-variant-numeric: tabular-nums; color: white; }

/* It's smaller, to fit in the same room. */
.year.past { min-height: 1.8125rem; align-content: center; font-size: 0.98rem; line-height: 1.1; color: var(--past); }

/* A finger's larger buttons leave it little width. It always has room for two lines, so that the
   picture and the curve don't jump when it wraps. */
@media (max-width: 599px) and (pointer: coarse) {
  .year { font-size: 1.1rem; line-height: 1; }
  .year, .year.past { min-height: 2.2rem; align-content: center; }
}

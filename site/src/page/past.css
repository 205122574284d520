.frame { position: absolute; inset: 0; border: 0.3rem solid var(--past); pointer-events: none; }

/* It stays in sight when a small window is scrolled down to the controls. */
.banner {
  position: fixed;
  inset: 0.8rem 0.8rem auto;
  z-index: 1;
  display: flex;
  align-items: center;
  gap: 0.5rem;
  width: fit-content;
  margin: 0 auto;
  padding: 0.3rem 0.3rem 0.3rem 0.9rem;
  border-radius: 2rem;
  font-weight: 600;
  color: var(--ink);
  background: var(--past);
  box-shadow: 0 2px 10px rgb(0 20 50 / 0.35);
}
.refusing { background: white; box-shadow: 0 0 0 0.25rem var(--past), 0 2px 14px rgb(0 20 50 / 0.5); }
button { flex: none; border: none; border-radius: 2rem; color: white; background: var(--ink); }

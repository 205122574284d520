.setting { display: flex; align-items: center; gap: 0.5rem; font-size: 0.82rem; }
.setting > span { flex: none; width: 2.9rem; color: var(--faint); }
.segmented, .lime { flex: 1; min-width: 0; }
.segmented { display: flex; flex-wrap: nowrap; }
button { flex: auto; gap: 0.3rem; padding-inline: 0.3rem; font-size: inherit; white-space: nowrap; }
label { margin-left: 0.6rem; font-size: inherit; white-space: nowrap; }
.planting label { margin-left: 3.4rem; }
.planting small { margin: 0; font-size: inherit; color: var(--faint); white-space: nowrap; }
[aria-disabled="true"] { opacity: 0.5; cursor: not-allowed; }

.ledger { display: flex; margin: 0; text-align: center; color: var(--faint); }
.ledger span { flex: 1; font-size: 0.75rem; line-height: 1.25; }
.ledger b { display: block; font-size: 1rem; font-weight: 600; font-variant-numeric: tabular-nums; color: white; }

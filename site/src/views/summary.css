section { outline: none }
hgroup { display: flex; flex-flow: row wrap; align-items: baseline; justify-content: space-between; gap: 0 1rem }
h2, p, li { overflow-wrap: anywhere }
ul { display: grid; gap: 0.15rem; padding: 0.6rem 1rem; list-style: none }
li { margin: 0 }
.mismatch { display: flex; flex-wrap: wrap; align-items: center; gap: 0.15rem 0.75rem }

.verdict {
  display: grid;
  grid-template-columns: auto minmax(0, 1fr);
  align-items: center;
  gap: 0.1rem 0.7rem;
  padding: 0.75rem 1rem;
  border-radius: var(--radius);
  font-size: 1.1rem;
  print-color-adjust: exact;
}

.verdict p { grid-column: 2; color: var(--foreground); font-size: 0.9rem }
.is-tied { background: var(--tie-wash); color: var(--tie) }
.is-provisional { background: var(--muted); color: var(--foreground) }
.is-close { background: var(--close-wash); color: var(--primary-text) }
.is-clear { background: var(--won-wash); color: light-dark(#17632f, #7fd69a) }

@media print {
  .mismatch button { display: none }
}

@import "stet/look";

@palette { color: #d52b1e; gray: neutral; buttons: ink }

:root {
  --radius: 4px;
  --font-sans: "Helvetica Neue", Helvetica, Inter, Arial, sans-serif;
  /* A red focus ring would look like a mistake. */
  --ring: light-dark(#2668c5, #8ab8ff);
  --ring-foreground: light-dark(#fff, #111);
  --tie: light-dark(#8a5a00, #f2c04d);
  --tie-wash: light-dark(#fff3d1, #3a2e10);
  --close-wash: light-dark(#fdecea, #3d1815);
  --won-wash: light-dark(#e6f4ea, #14301d);
  font-variant-numeric: tabular-nums;
}

/* A part of the page, under a heavy rule. */
.part {
  display: grid;
  grid-template-columns: minmax(0, 1fr);
  align-content: start;
  gap: 0.75rem;
  padding-top: 0.6rem;
  border-top: 2px solid var(--foreground);
}

.part > p { margin: 0 }
.part h2 { font-size: 1.15rem; font-weight: 700; letter-spacing: -0.01em }

.note { max-width: 46rem; color: var(--muted-foreground); font-size: 0.85rem }

/* Tables of figures are set more tightly than the data table's own style. */
.figures :is(th, td) { height: auto; padding: 0.35rem 0.45rem }

/* A name can wrap anywhere, so a crowded table would otherwise leave it one letter to a line. */
.figures .name { min-width: 5.5rem }

/* On paper, what's stacked is in plain blocks. Chromium misjudges the height of a grid's rows after
   a page break, and draws what follows behind them. */
@media print {
  .part { display: block }
  .part > * + *, .part > * + p { margin-top: 0.5rem }
  [role="tab"][aria-selected="false"] { display: none }
  .figures { margin-inline: 0; padding-inline: 0 }
  .figures :is(th, td) { font-size: 0.75rem }
  .margins, .round { break-inside: avoid }
}

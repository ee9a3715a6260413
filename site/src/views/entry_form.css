.settings { display: grid; grid-template-columns: repeat(2, minmax(0, 1fr)); gap: 0.6rem }
.method { grid-column: 1 / -1 }
.entries { display: grid; gap: 0.35rem; outline: none }

.entry {
  display: grid;
  grid-template-columns: 1rem 1.25rem minmax(0, 1fr) 5.9rem 3.4rem 1.6rem;
  align-items: center;
  gap: 0.3rem;
}

.entry input, .entry select { width: 100%; min-width: 0; padding-left: 0.5rem }
.entry .votes { padding-right: 0.5rem; text-align: right }
.entry .votes[readonly] { background: var(--muted); font-weight: 600 }
.entry .votes[readonly]:not([aria-invalid="true"]) { border-color: transparent }
.entry button { width: 1.6rem; min-width: 0; color: var(--muted-foreground) }
.list-number { color: var(--muted-foreground); font-size: 0.8rem }

.heads { font-size: 0.85rem; font-weight: 500 }
.heads :nth-child(1) { grid-column: 1 / 4 }
.heads :nth-child(2) { padding-right: 0.5rem; text-align: right }
.heads :nth-child(3) { grid-column: 5 / 7 }

.entry input[type="color"] { height: 1.25rem; min-height: 0; padding: 0; border: 0; border-radius: 50%; cursor: pointer }
input[type="color"]::-webkit-color-swatch-wrapper { padding: 0 }
input[type="color"]::-webkit-color-swatch { border: 0; border-radius: 50% }
input[type="color"]::-moz-color-swatch { border: 0; border-radius: 50% }

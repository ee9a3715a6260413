.rounds { display: grid; grid-template-columns: repeat(auto-fill, minmax(min(100%, 22rem), 1fr)); gap: 1.75rem 2.5rem }
.round { display: grid; grid-template-columns: minmax(0, 1fr); align-content: start; gap: 0.35rem }
.is-wide { grid-column: 1 / -1 }
h3 { font-size: 0.95rem }
h3 span { font-weight: 400 }

@media print {
  .working :global(.rounds), .round { display: block }
  .round { margin-top: 1.25rem }
}

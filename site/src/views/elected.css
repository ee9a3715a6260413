.slates { display: grid; grid-template-columns: repeat(auto-fill, minmax(min(100%, 24rem), 1fr)); align-items: start; gap: 1.25rem 2.5rem }
.slate { min-width: 0; print-color-adjust: exact }
.slate p { margin: 0 }
h3 { margin: 0; font-size: 0.95rem }
h3 .muted { font-weight: 400 }

.person { overflow-wrap: anywhere; white-space: normal }
.slate :global(:is(th, td):nth-child(2)) { width: 100% }
.slate :global(tr:has(.is-elected)) { --row-background: var(--won-wash) }
.slate :global(tr:has(.is-awaiting)) { --row-background: var(--tie-wash) }
.is-elected { font-weight: 600 }
.is-awaiting { color: var(--tie); font-weight: 600 }
.is-substitute { color: var(--muted-foreground) }

@media print {
  .slates { display: block }
  .slate { max-width: 32rem; margin-top: 1rem; break-inside: avoid }
  .is-awaiting { white-space: nowrap }
}

.steps { print-color-adjust: exact }
.steps :global(td:has(.is-won)) { background: var(--won-wash) }
.steps :global(td:has(.is-tied)) { background: var(--tie-wash) }
.is-tied { color: var(--tie); font-weight: 600 }
.is-missed { color: var(--muted-foreground) }

.steps { print-color-adjust: exact }

/* A column is only as wide as its figures need, however long its list's name. */
.steps :global(th.numeric), .steps :global(th.numeric *) { overflow-wrap: anywhere; white-space: normal }

.steps :global(td:has(.is-won)) { background: var(--won-wash) }
.steps :global(td:has(.is-tied)) { background: var(--tie-wash) }
.is-tied { color: var(--tie); font-weight: 600 }
.is-missed { color: var(--muted-foreground) }

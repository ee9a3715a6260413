.ranking { gap: 0.25rem }
.ranking :global([role="tabpanel"]) { padding-top: 0 }
.ranking :global([role="tablist"]) { flex-wrap: wrap; row-gap: 0 }
.ranking :global([role="tab"]) { font-size: 0.85rem }
.ranking :global(td) { padding-block: 0.15rem }

.rank-missed { color: var(--muted-foreground) }
.rank-tied { --row-background: var(--tie-wash); color: var(--tie); font-weight: 600 }

/* This line shows where the seats run out. */
.ranking :global(:is(.rank-won:has(+ .rank-missed, + .rank-tied), .rank-tied:has(+ .rank-missed)) td) {
  border-bottom: 2px solid var(--primary-text);
}

.other-rules { display: grid; grid-template-columns: fit-content(48%) minmax(0, 1fr); gap: 0; font-size: 0.85rem }
dt, dd { margin: 0; padding: 0.4rem 0; border-top: 1px solid var(--border) }
dt { padding-right: 1rem; color: var(--muted-foreground); font-size: inherit; font-weight: 400 }

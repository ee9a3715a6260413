.margin { display: inline-flex; align-items: center; gap: 0.5rem; width: auto; vertical-align: middle; print-color-adjust: exact }
.amount { padding: 0.1rem 0.4rem; border-radius: var(--radius); text-decoration: underline dotted; text-underline-offset: 0.25em; cursor: pointer }
.amount:hover { text-decoration-style: solid }
.track { width: clamp(2rem, 12cqw, 9rem); height: 0.5rem; border-radius: 1rem; background: var(--muted) }
.bar { display: block; min-width: 0.25rem; height: 100%; border-radius: 1rem; background: var(--muted-foreground) }

.is-close .amount { background: var(--close-wash); color: var(--primary-text); font-weight: 700 }
.is-close .bar { background: var(--primary-text) }

.below-quorum { display: block; color: var(--muted-foreground); font-size: 0.85em; white-space: normal }
.share { display: none }

/* A phone has no room for the bars or the shares, so a share that misses the quorum is in its mark. */
@media screen and (max-width: 40rem) {
  .share { display: inline }
  .track, .margins :global(tr > :nth-child(3)) { display: none }
  .margins :global(th), .margins :global(th *) { height: auto; text-align: inherit; white-space: normal }
  .margins :global(:is(th, td)) { padding-inline: 0.25rem }
}

svg { width: 100%; max-width: 40rem; margin: 0 auto }
text { fill: var(--foreground); text-anchor: middle; pointer-events: none }

.size { font-size: 38px; font-weight: 700; letter-spacing: -0.03em }
.caption { fill: var(--muted-foreground); font-size: 12px }
.band { fill: none; stroke: var(--muted-foreground); stroke-width: 1.5; stroke-linecap: round }

.mark { fill: white; font-weight: 700; dominant-baseline: central }
.mark.on-light { fill: #111 }
.mark.unknown { fill: var(--tie) }
.open { fill: var(--tie-wash); stroke: var(--tie); stroke-width: 1.5; stroke-dasharray: 4 3 }
.faded { opacity: 0.15 }

@media (prefers-reduced-motion: no-preference) {
  .seat { transition: opacity 150ms }
  circle { transition: fill 300ms }
}

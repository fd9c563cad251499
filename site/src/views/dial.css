.dial {
  display: block;
  width: 100%;
  max-width: 23rem;
  margin-inline: auto;
  user-select: none;
  touch-action: pan-y;
}

text {
  text-anchor: middle;
  fill: var(--foreground);
  font-variant-numeric: tabular-nums;
  pointer-events: none;
}

.plate { fill: var(--plate); stroke: var(--foreground); stroke-width: 2.5 }
.tick { stroke: var(--muted-foreground); stroke-width: 1 }
.tick.major { stroke: var(--foreground); stroke-width: 2.5 }
.numeral { dominant-baseline: central; font-size: 11px; fill: var(--muted-foreground) }
.numeral.quarter { font-size: 13px; font-weight: 700; fill: var(--foreground) }

.walk { fill: var(--walk) }
.wait { fill: var(--wait) }
.wait-figure { font-size: 32px; font-weight: 750; letter-spacing: -0.02em }
.wait-unit { font-size: 12px; fill: var(--muted-foreground) }

.breaks circle { fill: var(--loss); stroke: var(--plate); stroke-width: 1.5 }
.breaks text { dominant-baseline: central; font-size: 11px; font-weight: 800; fill: var(--plate) }

.track { fill: none; stroke: var(--line); stroke-width: 1.5; stroke-opacity: 0.5 }
.pinned .track { stroke-dasharray: 2 4 }
.grip { fill: none; stroke: var(--line); stroke-opacity: 0; pointer-events: stroke }
.can-turn .ring:not(.pinned) { cursor: grab }
.dial.turning, .dial.turning .ring { cursor: grabbing }
.can-turn:not(.turning) .ring:not(.pinned):hover .grip, .ring.gripped .grip { stroke-opacity: 0.22 }
.lane path { fill: none; stroke-linecap: round }
.visit { stroke: var(--line) }
.hollow { stroke: var(--plate) }
.faint { opacity: 0.45 }

.picked .track { stroke-width: 2.5; stroke-opacity: 1 }
.picked.pinned .track { stroke-dasharray: 3 3 }
.picked .grip { stroke-opacity: 0.1 }
.unpicked .track { stroke-width: 1; stroke-opacity: 0.25 }
.unpicked .faint { opacity: 0.3 }
.ring-name { font-size: 13px; pointer-events: none }
.ring-name line { stroke: var(--line); stroke-width: 1.5 }
.ring-name div { display: flex; justify-content: end }
.ring-name.left div { justify-content: start }
.ring-name :global(.line-badge) { max-width: 100% }

@media (prefers-reduced-motion: no-preference) {
  .dial:not(.turning) .lane { transition: rotate 0.45s ease-out, opacity 0.2s }
}

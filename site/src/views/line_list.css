header { display: flex; align-items: baseline; justify-content: space-between }
.lines { margin: 0; padding: 0; list-style: none }
.line { margin: 0; border-top: 1px solid var(--border) }
.heading { display: flex; gap: 0.125rem; align-items: start; padding-block: 0.45rem }
.opener { display: flex; flex: 1; gap: 0.5rem; align-items: start; min-width: 0; padding: 0; text-align: start }
.chevron { flex: none; margin-top: 0.6rem; color: var(--muted-foreground) }
.opener[aria-expanded="true"] .chevron { rotate: 180deg }
.details { display: grid; gap: 0.375rem; padding-bottom: 0.75rem }
.about { display: grid; flex: 1; min-width: 0; font-size: 0.875rem; line-height: 1.35 }
.about > b { overflow: hidden; font-weight: 600; text-overflow: ellipsis; white-space: nowrap }
.about small { color: var(--muted-foreground); font-size: 0.78rem }
.starts { display: flex; flex-wrap: wrap; gap: 0 0.6rem; font-variant-numeric: tabular-nums }
.start b { color: var(--foreground); font-weight: 600 }
.start .moved { padding-inline: 0.15rem; border-radius: 0.2rem; background: var(--chosen) }
.pin { flex: none; color: var(--muted-foreground) }
.pin :global(svg) { rotate: 40deg; transition: rotate 0.15s }
.pin[aria-pressed="true"] { background: var(--amber); color: var(--sign) }
.pin[aria-pressed="true"] :global(svg) { rotate: 0deg; fill: currentColor }

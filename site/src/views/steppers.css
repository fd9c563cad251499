.steppers { display: grid; gap: 0.15rem; min-width: 0; margin: 0; padding: 0; border: 0; font-size: 0.8125rem }
.stepper { display: flex; align-items: center }
.stepper span { flex: 1; min-width: 0; font-weight: 600; overflow-wrap: anywhere }
.hold span { padding-inline-start: 0.6rem; font-weight: 400 }
output { width: 3rem; font-variant-numeric: tabular-nums; text-align: center }
.layover { margin: 0 0 0.2rem; padding-inline-start: 0.6rem; color: var(--muted-foreground) }

/* With no buttons, it's padded by the width of one, to stay in the column. */
.fixed { padding-block: 0.2rem; padding-inline-end: 1.75rem }

@import "stet/look";

@palette { color: #1d4f91 }

:root {
  --font-size: 15px;
  --sign: #13233c;
  --amber: #ffc53d;
  --desk: #f3f1ec;
  --plate: #fff;
  --chosen: #fff3cf;
  --walk: #cbcfd6;
  --wait: #ffe6a3;
  --gain: #12733f;
  --loss: #c22a25;
}

/* Each line has one of these classes, wherever it's drawn. */
.color-0 { --line: #15784a }
.color-1 { --line: #1d62d1 }
.color-2 { --line: #c8237a }
.color-3 { --line: #7241c9 }
.color-4 { --line: #c24d0a }
.color-5 { --line: #0a7a8c }
.color-6 { --line: #7d5a1e }
.color-7 { --line: #4b5870 }
.color-8 { --line: #5c7a0c }
.color-9 { --line: #9c1f2e }

@media screen and (prefers-color-scheme: dark) {
  :root {
    --desk: #0d1117;
    --plate: #141a23;
    --chosen: #3a3117;
    --walk: #4a5361;
    --wait: #5c4a1c;
    --gain: #5fd394;
    --loss: #ff8a80;
  }

  .color-0 { --line: #55c98f }
  .color-1 { --line: #76a9ff }
  .color-2 { --line: #ff82bf }
  .color-3 { --line: #b79aff }
  .color-4 { --line: #ff9d5c }
  .color-5 { --line: #4fcbe0 }
  .color-6 { --line: #d6b06a }
  .color-7 { --line: #aab6cc }
  .color-8 { --line: #b3d457 }
  .color-9 { --line: #f2919b }
}

body { background: var(--desk) }

/* A scroll bar that came or went would move the buttons and the clocks sideways. */
@media (width < 56rem) {
  html { scrollbar-gutter: stable }
}

.line-badge {
  display: inline-block;
  flex: none;
  min-width: 1.9em;
  max-width: 6em;
  padding: 0 0.35em;
  overflow: hidden;
  border-radius: 0.3em;
  background: var(--line);
  color: var(--plate);
  font-weight: 700;
  line-height: 1.55;
  text-align: center;
  text-overflow: ellipsis;
  vertical-align: bottom;
  white-space: nowrap;
  print-color-adjust: exact;
}

.line-badge.is-train { border-radius: 1em }
.arrow { width: 0.9em; height: 0.9em; color: var(--muted-foreground) }

/* The mark of a connection that a small delay would break. */
.fragile {
  display: inline-grid;
  flex: none;
  place-items: center;
  width: 1rem;
  height: 1rem;
  border-radius: 50%;
  background: var(--loss);
  color: var(--plate);
  font-size: 0.7rem;
  font-style: normal;
  font-weight: 800;
  line-height: 1;
}

.gains { color: var(--gain) }
.loses { color: var(--loss) }
.same { color: var(--muted-foreground) }
.change { font-size: 0.92em; font-weight: 600; white-space: nowrap }

/* The forms in dialogs. Only the body scrolls, so the buttons and any message stay in view. */
dialog[open]:has(> form), dialog form { display: flex; flex-direction: column }
dialog form { gap: 0.625rem; min-height: 0 }
dialog form > :is(h2, p, label, footer), dialog .form-body > * { margin-block: 0 }
dialog form > .alert { overflow-wrap: anywhere }

/* Its padding leaves room for the ring round a field that has the focus. */
.form-body {
  display: grid;
  grid-auto-rows: max-content;
  grid-template-columns: minmax(0, 1fr);
  gap: 0.625rem;
  margin: -0.25rem -0.5rem;
  padding: 0.25rem 0.5rem;
  overflow-y: auto;
}

dialog .form-body > h3 { margin-top: 0.375rem; font-size: 1rem }

/* A toast may name dozens of promises. */
.toast { max-height: 45dvh; overflow-y: auto; align-items: safe center }

/* At the bottom of the window, a toast would cover a long form's buttons. */
body:has(dialog[open]) .toasts { --toasts-inset: 1rem 1rem auto auto }

dialog footer .remove { margin-inline-end: auto }
.fields { display: grid; grid-template-columns: repeat(auto-fit, minmax(8.75rem, 1fr)); gap: 0.625rem; align-items: end }
.fields > label { min-width: 0; margin: 0; font-size: 0.875rem }
.fields :is(input, select) { width: 100%; min-width: 0 }

.footnote { margin: 0.625rem 0 0; font-size: 0.8125rem }

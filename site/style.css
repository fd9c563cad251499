@import "stet/look";

@palette { color: #1d4f91 }

:root {
  --font-size: 15px;
  --sign: #13233c;
  --amber: #ffc53d;
  --desk: light-dark(#f3f1ec, #0d1117);
  --plate: light-dark(#fff, #141a23);
  --chosen: light-dark(#fff3cf, #3a3117);
  --walk: light-dark(rgb(40 55 80 / 0.24), rgb(200 215 240 / 0.3));
  --wait: light-dark(rgb(255 184 0 / 0.34), rgb(255 197 61 / 0.26));
  --gain: light-dark(#12733f, #5fd394);
  --loss: light-dark(#c22a25, #ff8a80);
}

body { background: var(--desk) }

/* Each line has one of these classes, wherever it's drawn. */
.color-0 { --line: light-dark(#15784a, #55c98f) }
.color-1 { --line: light-dark(#1d62d1, #76a9ff) }
.color-2 { --line: light-dark(#c8237a, #ff82bf) }
.color-3 { --line: light-dark(#7241c9, #b79aff) }
.color-4 { --line: light-dark(#c24d0a, #ff9d5c) }
.color-5 { --line: light-dark(#0a7a8c, #4fcbe0) }
.color-6 { --line: light-dark(#7d5a1e, #d6b06a) }
.color-7 { --line: light-dark(#4b5870, #aab6cc) }
.color-8 { --line: light-dark(#5c7a0c, #b3d457) }
.color-9 { --line: light-dark(#9c1f2e, #f2919b) }

.line-badge {
  display: inline-block;
  flex: none;
  min-width: 1.9em;
  max-width: 6em;
  padding: 0 0.35em;
  overflow: hidden;
  border-radius: 0.3em;
  background: var(--line);
  color: light-dark(#fff, #10141b);
  font-weight: 700;
  line-height: 1.55;
  text-align: center;
  text-overflow: ellipsis;
  vertical-align: bottom;
  white-space: nowrap;
  print-color-adjust: exact;
}

.line-badge.is-train { border-radius: 1em }
.arrow { width: 0.9em; height: 0.9em; color: var(--muted-foreground) }

/* The mark of a connection that a small delay would break. */
.fragile {
  display: inline-grid;
  flex: none;
  place-items: center;
  width: 1rem;
  height: 1rem;
  border-radius: 50%;
  background: var(--loss);
  color: var(--plate);
  font-size: 0.7rem;
  font-style: normal;
  font-weight: 800;
  line-height: 1;
}

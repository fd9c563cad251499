.times { font-variant-numeric: tabular-nums; word-spacing: 0.15em }
.moved { font-weight: 700 }

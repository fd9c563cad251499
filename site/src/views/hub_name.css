h2 { margin: 0 auto 0 0; font-size: 1.05rem; overflow-wrap: anywhere }
h2 button { padding: 0; font: inherit; text-align: start; white-space: normal }
h2 button:hover { text-decoration: underline dotted }
dialog { font-size: var(--font-size) }

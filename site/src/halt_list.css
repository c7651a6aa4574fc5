ol { margin: 0; padding: 0; list-style: none }
li { margin: 0; break-inside: avoid }
button { display: flex; justify-content: start; gap: 0.75rem; width: 100%; padding: 0.35rem 0; border-radius: var(--radius); text-align: start }
button:hover { background: var(--muted) }
.words { display: flex; flex-wrap: wrap; min-width: 0; line-height: 1.3 }
.words strong { flex: 0 0 11rem; font-variant-numeric: tabular-nums }
.words span { flex: 1 1 14rem; overflow-wrap: anywhere }

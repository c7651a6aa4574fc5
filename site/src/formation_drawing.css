figure { display: grid; gap: 0.75rem; margin: 0 }
figcaption { display: grid; gap: 0.125rem }
strong { font-size: 1.25rem; color: var(--foreground) }
svg { width: 100%; border-radius: var(--radius); background: var(--night); fill: var(--costume) }
.vacancy { fill: none; stroke: var(--costume); stroke-width: 1.25; stroke-dasharray: 3 2 }
.deck { fill: #fff3; stroke: var(--night); stroke-width: 4; stroke-dasharray: 0 10; stroke-linecap: round }
.heading { fill: none; stroke: #fff8; stroke-width: 2 }

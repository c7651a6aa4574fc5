.desk { display: grid; grid-template-columns: minmax(0, 1fr) 23rem; gap: 1.5rem; align-items: start; padding-top: 0.75rem }
aside { position: sticky; top: 4.5rem }
.order-row { display: grid; grid-template-columns: 1fr auto 6rem; flex: 1; align-items: center; gap: 0.25rem 0.75rem; min-width: 0 }
.figures { text-align: end; font-variant-numeric: tabular-nums }
figure { margin: 0 }
svg { display: block; width: 100%; height: 2.75rem; margin-top: 0.25rem; padding: 0.4rem; border-radius: var(--radius); background: var(--night) }
rect { fill: var(--costume); stroke: var(--night); vector-effect: non-scaling-stroke }

@media (max-width: 60rem) {
  .desk { grid-template-columns: minmax(0, 1fr) }
  aside { position: static; order: -1 }
}

@media (max-width: 40rem) {
  .order-row { grid-template-columns: 1fr auto }
  .order-row > .row { order: 1; grid-column: 1 / -1 }
}

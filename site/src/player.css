.player { scroll-margin-block: 4.5rem; overflow: hidden; border-radius: calc(var(--radius) * 1.5); background: var(--night); color: #fff; print-color-adjust: exact }
.top { padding: 1rem 10rem 0.5rem 1.25rem }
.performer { max-width: none; min-height: 1lh; margin: 0; padding: 0 10rem 0 1.25rem; color: #fbc93d; font-weight: 600 }
.stage { aspect-ratio: 1200 / 310 }

/* These would otherwise cover the finish line. */
.stage :global(.zoomable-buttons) { inset: -3.1rem 1.25rem auto auto }

.now { min-width: 15rem; color: #bdb2dc; font-variant-numeric: tabular-nums }
.now strong { margin-inline-end: 0.35rem; color: #fbc93d; font-size: 2rem }
.controls { display: grid; grid-template-columns: 6rem 1fr; align-items: center; gap: 1rem; padding: 0.75rem 1.25rem 1rem }
.controls input { width: 100%; max-width: none }

.key {
  display: grid; grid-template-columns: repeat(auto-fill, minmax(12.5rem, 1fr)); gap: 0.6rem 1rem;
  max-height: 20rem; overflow-y: auto; margin: 0; padding: 1rem 1.25rem; list-style: none; border-top: 1px solid #fff2;
}
.key li { display: flex; align-items: center; gap: 0.6rem; margin: 0 }
.key .two-lines span { overflow: hidden; text-overflow: ellipsis; white-space: nowrap }
.key .away { color: #a99dcc }
.key .away :global(.swatch) { opacity: 0.55 }

@media (max-width: 40rem) {
  .top { flex-wrap: wrap-reverse; padding-inline-end: 1.25rem }
  .performer { min-height: 3lh; padding-inline-end: 8.5rem }
  .now strong { display: block; line-height: 1.1 }
  .stage { aspect-ratio: 1200 / 744 }
  .key { grid-template: auto auto / none; grid-auto-flow: column; grid-auto-columns: 11rem; overflow-x: auto }
}

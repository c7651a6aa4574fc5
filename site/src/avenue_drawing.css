svg { display: block; width: 100%; background: var(--night); print-color-adjust: exact }
text { text-anchor: middle; font-size: 13px }
.approach { fill: #281c47 }
.road { fill: #3b2d60 }
.bay { fill: #3b2d60; stroke: #fbc93d88; stroke-dasharray: 4 4 }
.tick { stroke: #8d7fb5 }
.distance { fill: #bdb2dc }
.gate-line { stroke: #fff; stroke-width: 2; stroke-dasharray: 6 4 }
.landmark { fill: #fbc93d; font-weight: 700; letter-spacing: 0.12em }
.beside { text-anchor: start }
.booth { fill: #d9d0f0; stroke: var(--night); stroke-width: 2 }
.booth.judging { fill: #fbc93d }
.booth-line { stroke: #d9d0f0; stroke-width: 1.5 }
.booth-line.judging { stroke: #fbc93d; stroke-width: 4 }
.booth-number { fill: var(--night); font-weight: 700; pointer-events: none }
.body { fill: var(--costume); stroke: var(--night); stroke-width: 2 }
.deck { fill: none; stroke: #fff; stroke-width: 2 }
.block text { fill: var(--night); stroke: var(--costume); stroke-width: 6; stroke-linejoin: round; paint-order: stroke; font-size: 16px; font-weight: 700 }
.marker { fill: #fff; stroke: var(--night); stroke-width: 2 }

@import "stet/look";

@palette { color: #c8186c }

/* The avenue is always drawn at night, in light mode too. */
:root { --night: #1c1233; --radius: 0.625rem }

.account { display: flex; align-items: center; gap: 0.5rem; color: inherit; text-decoration: none }
.fields { display: grid; grid-template-columns: repeat(auto-fit, minmax(8rem, 1fr)); gap: 1rem; align-items: start }
.cards { display: grid; grid-template-columns: repeat(auto-fit, minmax(min(28rem, 100%), 1fr)); gap: 1rem; align-items: start }
.two-lines { display: grid; line-height: 1.3 }
.two-lines small { color: var(--muted-foreground); font-weight: 400 }
.two-lines .performs { color: inherit; font-weight: 600 }
/* A view's own style sheet would otherwise outrank this. */
@media print { .screen-only { display: none !important } }
@media screen { .print-only { display: none !important } }
.searched { max-width: none; overflow-wrap: anywhere; break-after: avoid }
.roomy { max-width: none }
.roomy .columns { --gap: 2rem; --column-width: 20rem }
.roomy .stack { --gap: 1rem; align-content: start }
.section-label { display: flex; align-items: center; gap: 0.75rem; min-width: 0; text-align: start }
.times { grid-template-columns: repeat(3, 1fr); column-gap: 1rem }
.booth-times { display: grid; grid-template-columns: repeat(auto-fill, minmax(15rem, 1fr)); gap: 0.75rem 2rem }
.booth-times > div { padding-top: 0.5rem; border-top: 1px solid var(--border); break-inside: avoid }
.booth-times dt { font-weight: 600 }
.booth-times dd { display: flex; justify-content: space-between; align-items: baseline; gap: 0.5rem; margin: 0; color: var(--muted-foreground) }
.booth-times strong { color: var(--foreground); font-size: 1.125rem; font-variant-numeric: tabular-nums; white-space: nowrap }
.list > li { align-items: center; column-gap: 0.75rem }
@media (min-width: 40rem) { .totals { grid-template-columns: repeat(3, 1fr) } }
.totals dt + dd { font-size: clamp(1.5rem, 2.6vw, 1.9rem) }
.too-fast, .no-time { max-width: none }
.hand-over { max-width: 32rem }
.hand-over input { width: 100% }
.half { max-width: 38rem }
.advice { max-width: none; padding: 0.6rem 0.9rem; border-radius: var(--radius); background: color-mix(in srgb, #fbc93d 20%, transparent) }

/* Signing in */
.gate { display: grid; min-height: 100dvh; grid-template-rows: auto 1fr }
.gate > aside {
  display: grid; align-content: center; gap: 1rem; padding: clamp(1.5rem, 6vw, 5rem); color: #fff; font-size: 1.125rem;
  background: radial-gradient(circle at 0 100%, #c8186ccc, transparent 65%), radial-gradient(circle at 100% 0, #12a15e88, transparent 55%), var(--night);
}
.gate > aside svg { width: 3rem; height: 3rem; color: #fbc93d }
.gate-title { font-size: clamp(1.75rem, 4.5vw, 3.5rem); font-weight: 800; line-height: 1.05; letter-spacing: -0.02em }
@media (min-width: 52rem) {
  .gate { grid-template: 1fr / 1fr 1fr }
  .gate > main { align-self: center }
}
.sign-in { width: 100%; max-width: 24rem; margin-inline: auto }
.signed-out { visibility: hidden }
.sign-in-again { width: 26rem; border: 0; background: none; box-shadow: none }
.sign-in-again[open] { display: grid; gap: 1rem }
.sign-in-again > .row { order: -1 }
.sign-in-again::backdrop { background: var(--background) }
fieldset[name=code] { display: contents }

/* A section's color, for whatever is inside the element. */
.color-pink { --costume: #ff6fb1 }
.color-red { --costume: #ff6257 }
.color-orange { --costume: #ff9a3d }
.color-gold { --costume: #fbc93d }
.color-green { --costume: #3ed17c }
.color-turquoise { --costume: #35d6d0 }
.color-blue { --costume: #62a5ff }
.color-violet { --costume: #b78cff }
.color-white { --costume: #f3eee4 }

/* A section's number, on its color. */
.swatch {
  display: inline-grid; place-items: center; flex: none; width: 1.9rem; height: 1.9rem; border-radius: 50%;
  background: var(--costume); color: var(--night); box-shadow: inset 0 0 0 1px #0002;
  font-size: 0.8rem; font-weight: 700;
}
.swatch.float { border-radius: 0.35rem }

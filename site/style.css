@import "stet/look";

@palette { color: #c8186c }

/* The avenue is always drawn at night, in light mode too. */
:root { --night: #1c1233; --radius: 0.625rem }

.account { display: flex; align-items: center; gap: 0.5rem; color: inherit; text-decoration: none }

/* Signing in */
.gate { display: grid; min-height: 100dvh; grid-template-rows: auto 1fr }
.gate > aside {
  display: grid; align-content: center; gap: 1rem; padding: clamp(1.5rem, 6vw, 5rem); color: #fff; font-size: 1.125rem;
  background: radial-gradient(circle at 0 100%, #c8186ccc, transparent 65%), radial-gradient(circle at 100% 0, #12a15e88, transparent 55%), var(--night);
}
.gate > aside svg { width: 3rem; height: 3rem; color: #fbc93d }
.gate-title { font-size: clamp(1.75rem, 4.5vw, 3.5rem); font-weight: 800; line-height: 1.05; letter-spacing: -0.02em }
@media (min-width: 52rem) {
  .gate { grid-template: 1fr / 1fr 1fr }
  .gate > main { align-self: center }
}
.sign-in { width: 100%; max-width: 24rem; margin-inline: auto }
.signed-out { visibility: hidden }
.sign-in-again { width: 26rem; border: 0; background: none; box-shadow: none }
.sign-in-again[open] { display: grid; gap: 1rem }
.sign-in-again > .row { order: -1 }
.sign-in-again::backdrop { background: var(--background) }
fieldset[name=code] { display: contents }

@import "stet/look";

@palette { color: #2456a6; gray: warm }

:root {
  --asking: #f5b400;
  --radius: 0.625rem;
  --font-heading: "Iowan Old Style", Charter, Georgia, serif;
}

/* Signing in */
.porch { max-width: 28rem; padding-top: 10vh }
.porch > hgroup { text-align: center }
.porch .wordmark {
  display: flex; justify-content: center; align-items: center; gap: 0.5rem;
  font: 700 2.25rem var(--font-heading); color: var(--primary-text);
}
.wordmark svg { width: 1em; height: 1em }
.signed-out { visibility: hidden }
.sign-in-again { width: 26rem; border: 0; background: none; box-shadow: none }
.sign-in-again[open] { display: grid; gap: 1rem }
.sign-in-again > .row { order: -1 }
.sign-in-again::backdrop { background: var(--background) }
.signed-in, .signed-in a { flex-wrap: nowrap; color: inherit; text-decoration: none }

/* Parts that several screens use */
.person { display: inline-flex; align-items: center; gap: 0.5rem; vertical-align: middle }
.chips { display: inline-flex; flex-wrap: wrap; gap: 0.375rem }
.field-group { display: grid; gap: 0.375rem }
.pair { display: grid; grid-template-columns: repeat(auto-fit, minmax(9rem, 1fr)); gap: 1rem }
.tick {
  display: inline-flex; align-items: center; gap: 0.5rem; padding: 0.375rem 0.75rem;
  border: 1px solid var(--border); border-radius: 2rem; background: var(--card); font-weight: 400; cursor: pointer;
}
.tick input { margin: 0 }
.tick:has(:checked) { border-color: var(--primary) }
.row.days-off { flex-wrap: nowrap }

/* The home screen */
.home { --gap: 1.25rem }
.home .columns { gap: 1.25rem; margin: 0; align-items: start }
.home .card { --gap: 0.75rem }
.home .list:empty { display: none }
#questions { display: grid; grid-template-columns: repeat(auto-fit, minmax(min(22rem, 100%), 1fr)); gap: 1.25rem }
.question { background: color-mix(in srgb, var(--asking) 12%, var(--card)); border-color: var(--asking) }
.question h3 { font-size: 1.125rem }

/* Requests */
.findings { gap: 1.25rem; align-items: start }
.findings .stack, .outlook { --gap: 0.75rem }
.findings .alert, .outlook .alert { max-width: none }
.remark { margin: 0; padding-inline-start: 1rem; border-inline-start: 3px solid var(--border) }
.remark p { margin: 0; white-space: pre-wrap; overflow-wrap: anywhere }

@media (min-width: 70rem) {
  .ask-form { display: grid; grid-template-columns: 22rem 1fr auto; align-items: end; max-width: none }
  .ask-form > button { align-self: end }
  .ask-form > button ~ * { grid-column: 1 / -1 }
}

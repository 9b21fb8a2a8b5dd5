@import "stet/look";

/* The frame is quiet, so that color is left for the state of a fault. */
@palette { color: #27496d; gray: cool }

.logo {
  display: inline-grid;
  place-items: center;
  flex: none;
  width: 1.75em;
  height: 1.75em;
  border-radius: 0.45em;
  background: #f5c518;
  color: #1c2430;
}
.logo svg { width: 1.1em; height: 1.1em; color: inherit; stroke-width: 2.75 }

.account { height: auto; padding-block: 0.25rem; text-align: start; line-height: 1.2 }
.account small { display: block; color: var(--muted-foreground); font-weight: 400 }

.tight { --gap: 0.375rem }
.form { max-width: 36rem }

.doorstep { max-width: 30rem; padding-top: 12vh }
.doorstep h1 { display: flex; align-items: center; gap: 0.6rem; font-size: 1.35rem }
.signed-out { visibility: hidden }
.sign-in-again { width: 28rem; border: 0; background: none; box-shadow: none }
.sign-in-again[open] { display: grid; gap: 1rem }
.sign-in-again > .row { order: -1 }
.sign-in-again::backdrop { background: var(--background) }

/* Layouts that the look doesn't have. */
.grow { flex: 1; min-width: 0 }
.unbroken { flex-wrap: nowrap }
.titled { display: grid; gap: 0.125rem; overflow-wrap: anywhere }
.titled strong { font-weight: 550 }
.titled small { color: var(--muted-foreground) }
.cards { display: grid; grid-template-columns: repeat(auto-fill, minmax(min(21rem, 100%), 1fr)); gap: 1rem }
.cards > * { align-content: start }
.choices { grid-template-columns: repeat(auto-fill, minmax(9rem, 1fr)) }
.with-aside { display: grid; gap: 1.5rem; align-items: start; grid-template-columns: minmax(0, 1fr) }
@media (min-width: 60rem) {
  .with-aside { grid-template-columns: minmax(0, 1fr) 19rem }
  .with-aside > aside { position: sticky; top: 5rem }
}

@import "stet/look";

/* The frame is quiet, so that color is left for the state of a fault. */
@palette { color: #27496d; gray: neutral }

:root { --font-size: 0.9375rem }
.card { box-shadow: 0 1px 3px #0000000f }
main.flow > hgroup { margin-bottom: 1.75rem }

.logo {
  display: inline-grid;
  place-items: center;
  flex: none;
  width: 1.75em;
  height: 1.75em;
  border-radius: 0.45em;
  background: #f5c518;
  color: #1c2430;
}
.logo svg { width: 1.1em; height: 1.1em; color: inherit; stroke-width: 2.75 }

.account { height: auto; padding-block: 0.25rem; text-align: start; line-height: 1.2 }
.account small { display: block; color: var(--muted-foreground); font-weight: 400 }

/* On a tablet the bar has no room for these words beside the navigation. */
@media (min-width: 40rem) and (max-width: 64rem) {
  .brand .app-name, .account .wide-only { display: none }
}

.tight { --gap: 0.375rem }
.form { max-width: 36rem }

.doorstep { max-width: 30rem; padding-top: 12vh }
:is(.doorstep, .sign-in) h1 { display: flex; align-items: center; gap: 0.6rem; font-size: 1.35rem }
.signed-out { visibility: hidden }
.sign-in-again { width: 28rem; border: 0; background: none; box-shadow: none }
.sign-in-again[open] { display: grid; gap: 1rem }
.sign-in-again > .row { order: -1 }
.sign-in-again::backdrop { background: var(--background) }

/* Layouts that the look doesn't have. */
.grow { flex: 1; min-width: 0 }
.grow > input { width: 100% }
.unbroken { flex-wrap: nowrap }
.titled { display: grid; gap: 0.125rem; overflow-wrap: anywhere }
.titled > * { margin: 0 }
.titled strong { font-weight: 550 }
.titled small { color: var(--muted-foreground) }
.cards { display: grid; grid-template-columns: repeat(auto-fill, minmax(min(21rem, 100%), 1fr)); gap: 1rem }
.cards > * { align-content: start }
.choices { grid-template-columns: repeat(auto-fill, minmax(9rem, 1fr)) }
.with-aside { display: grid; gap: 1.5rem; align-items: start; grid-template-columns: minmax(0, 1fr) }
@media (min-width: 60rem) {
  .with-aside { grid-template-columns: minmax(0, 1fr) 19rem }
  .with-aside > aside { position: sticky; top: 5rem }
}
.reading { --gap: 0.75rem; width: 100%; max-width: 50rem; margin-inline: auto }
.back { display: inline-flex; align-items: center; gap: 0.25rem; text-decoration: none }
.spread { justify-content: space-between }
.roomy { grid-template-columns: repeat(auto-fill, minmax(min(28rem, 100%), 1fr)) }
.beside { display: inline; margin: 0 }
td.folds { white-space: normal }
.note { white-space: pre-wrap; overflow-wrap: anywhere }
h1, h2, h3 { overflow-wrap: anywhere }

/* Each outcome has one color, which its badges, squares and cards share. */
.passed { --ink: light-dark(#1d7044, #72d39c); --wash: light-dark(#e3f4ea, #15301f) }
.new { --ink: light-dark(#1a56c4, #93baff); --wash: light-dark(#d9e7ff, #182c52) }
.lingering, .check_due { --ink: light-dark(#835000, #f7c65c); --wash: light-dark(#ffe8ad, #40300c) }
.failed_repair, .failed, .late, .notices { --ink: light-dark(#b3201a, #ff9d94); --wash: light-dark(#ffdcd8, #4c1b18) }
.returned { --ink: light-dark(#8226b0, #dfa8fa); --wash: light-dark(#f1dcfc, #3b1d4b) }
.not_seen, .unlisted, .claimed, .notices.is-status { --ink: var(--muted-foreground); --wash: var(--muted) }
.critical { --ink: light-dark(#b3201a, #ff9d94) }
.major { --ink: var(--foreground) }
.minor { --ink: var(--muted-foreground) }
.tone { color: var(--ink); background: var(--wash) }
.unlisted { background: none }
.severity { color: var(--ink); background: none; box-shadow: inset 0 0 0 1px var(--border) }
.severity.critical { color: var(--card); background: var(--ink); box-shadow: none }
.badges { display: inline-flex; flex-wrap: wrap; gap: 0.25rem }
.square { display: inline-grid; place-items: center; flex: none; width: 1.375rem; height: 1.375rem; border-radius: 0.3rem }
.square svg { width: 0.8rem; height: 0.8rem; stroke-width: 2.75; color: inherit }
.legend { --gap: 0.375rem }
:is(h2, h3, td, th) a { color: inherit; text-decoration-color: var(--border) }
.trail { display: inline-flex; gap: 2px; vertical-align: middle }
.totals { --share: 6; display: grid; grid-template-columns: repeat(12, minmax(0, 1fr)); gap: 1rem 0; margin-bottom: 2rem }
.totals > * { grid-column: span var(--share); margin-inline-end: 0.75rem }
.totals > :nth-child(n + 5) { --share: 4 }
@media (min-width: 40rem) { .totals > *, .totals > :nth-child(n + 5) { --share: 3 } }
@media (min-width: 68rem) {
  .totals { grid-template-columns: repeat(7, minmax(0, 1fr)) }
  .totals > *, .totals > :nth-child(n + 5) { --share: 1 }
}
.totals dt { display: flex; align-items: center; gap: 0.5rem; white-space: nowrap }

/* On a phone each figure goes beside its name, which leaves room for a site's first fault. */
@media (max-width: 39.99rem) {
  .totals.compact { grid-template-columns: repeat(2, minmax(0, 1fr)); gap: 0.375rem 0.75rem; margin-bottom: 0.75rem }
  .totals.compact > * { display: grid; grid-column: auto; grid-template-columns: minmax(1.25rem, max-content) 1fr; align-content: start; gap: 0 0.375rem; margin: 0; padding-top: 0.375rem }
  .totals.compact dt { gap: 0.375rem; white-space: normal }
  .totals.compact dd { margin: 0; font-size: 0.75rem; line-height: 1.3 }
  .totals.compact dt + dd { grid-area: 1 / 1 / span 2; align-self: start; font-size: 1.25rem; line-height: 1.1 }
}

.fault { --gap: 0.75rem; border-inline-start: 4px solid var(--ink) }
:is(.fault, .line, .fix, .last-fix) > :not(dialog) { margin: 0 }
.fault > :first-child { align-items: start }
.fix { display: grid; gap: 0.25rem; padding: 0.625rem 0.75rem; border-radius: var(--radius); background: var(--muted) }
.last-fix { display: grid; gap: 0.125rem; padding-inline-start: 0.75rem; border-inline-start: 2px solid var(--border) }
.fix small { display: flex; align-items: center; gap: 0.375rem; font-weight: 600 }

/* The list of sites. */
.site { display: flex; flex-direction: column; color: inherit; text-decoration: none }
.site:hover { border-color: var(--primary-text) }
.site > .statuses { margin-top: auto }
.statuses { display: grid; gap: 0.25rem; min-width: 0 }
.statuses > .status { white-space: normal; overflow-wrap: anywhere }
.first-steps { display: grid; gap: 0.5rem; text-align: start }

/* A visit that's under way. The buttons are sized for a thumb. */
.group { margin: 0.75rem 0 0; font-size: 0.8125rem; letter-spacing: 0.06em; text-transform: uppercase; color: var(--muted-foreground) }
.line { --gap: 0.625rem; padding: 1rem }
.line textarea { min-height: 2.75rem }
.line-top { display: grid; gap: 0.75rem; align-items: center }
.line-top:has(.ratings) { row-gap: 0.25rem }
@media (min-width: 44rem) {
  .line-top { grid-template-columns: 1fr auto }
  .marks { min-width: 21rem }
  .line-top:has(.ratings) > small { text-align: end }
}
.marks { display: grid; grid-template-columns: repeat(3, 1fr); gap: 0.375rem }
.marks button { min-height: 2.75rem; padding-inline: 0.625rem; white-space: nowrap }
.marks [aria-pressed=true] { background: var(--ink); border-color: var(--ink); color: var(--card) }
.marks svg { color: inherit }
.finish-bar { position: sticky; bottom: 1rem; padding: 0.75rem 1rem; box-shadow: 0 4px 24px #0003 }
html:has(.finish-bar) { scroll-padding-bottom: 8rem }

/* The page is scrolled to a new notice, and would jump if that were in its padding. */
html:has(.notices) { scroll-padding-bottom: 0; --room-for-bar: calc(40vh + 6rem) }
.line :is(button, textarea) { scroll-margin-bottom: var(--room-for-bar, 0) }
.notices { display: grid; gap: 0.375rem; max-height: 20vh; margin-bottom: 0.5rem; overflow-y: auto; font-size: 0.875rem }
.notices > * { display: flex; align-items: center; justify-content: space-between; gap: 0.5rem; margin: 0; padding: 0.25rem 0.625rem; border-radius: var(--radius); color: var(--ink); background: var(--wash) }
.notices button { flex: none }

/* On a phone the bar takes the navigation's place. */
@media (max-width: 48rem) {
  .shell:has(.finish-bar) > header nav { display: none }
  .finish-bar { bottom: 0; margin-inline: -1rem; border-radius: 0 }
}

/* The findings in a report. */
.entries { display: grid; margin: 0; padding-block: 0.25rem; list-style: none }
.entries > li { display: grid; grid-template-columns: auto minmax(0, 1fr); gap: 0.75rem; padding-block: 0.75rem; margin: 0; break-inside: avoid }
.entries > li + li { border-top: 1px solid var(--border) }
.entries .stack > :not(dialog) { margin: 0 }
@media print { .screen-only { display: none } }

/* The sites that keep mending the same thing. */
.repeats { display: grid; gap: 1rem 3rem; align-items: start }
@media (min-width: 56rem) { .repeats { grid-template-columns: 18rem minmax(0, 1fr) } }
.repeats > * { margin: 0 }
.repeats li { flex-wrap: wrap }
.repeats li:first-child { padding-top: 0; border-top: 0 }
.repeats li:last-child { padding-bottom: 0; border-bottom: 0 }
.repeats li > .titled { flex: 1 1 16rem }
.score b { font-size: 1.5rem; letter-spacing: -0.02em }
.bar { display: flex; height: 0.625rem; margin-block: 0.25rem; border-radius: 1rem; background: var(--muted); overflow: hidden }
.bar > * { background: var(--ink) }

/* A site's history, in which the squares stretch to make a band for each item. */
.history tr > :first-child { width: 36%; min-width: 10rem }
.history tr > :not(:first-child) { min-width: 3.5rem; padding: 0.25rem 2px; text-align: center }
.history .square { display: grid; align-content: center; width: 100%; height: 1.875rem; font-size: 0.6875rem; font-weight: 600; line-height: 1.1 }

/* Photos. */
.photos { --gap: 0.5rem }
.photos img { display: block; width: 6rem; height: 4.5rem; object-fit: cover; border-radius: var(--radius); background: var(--muted) }
.photo-viewer { width: 56rem }
.photo-viewer img { max-height: 65vh; object-fit: contain }
.photo-viewer .zoomable-frame { min-height: 12rem }

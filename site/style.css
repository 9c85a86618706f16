@import "stet/look";

/* The build works out the page's colors from this one. `stet doc PAGE-PARTS.look` has the other settings, and the classes. */
@palette { color: #31489c; gray: warm }

:root { --font-heading: "Iowan Old Style", "Palatino Linotype", Palatino, Charter, Georgia, serif }

/* A link or an address may have nowhere to break, and would otherwise widen whatever holds it. */
body { overflow-wrap: anywhere }

.account-link { display: flex; align-items: center; gap: .5rem; color: inherit; text-decoration: none }
.account-link > .wide-only { max-width: 14vw; overflow: hidden; text-overflow: ellipsis; white-space: nowrap } /* The bar has room for one line. */
.short-form { max-width: 28rem }

.sign-in { width: 100%; max-width: 24rem; margin-inline: auto }
.signed-out { visibility: hidden }
.sign-in-again { width: 26rem; border: 0; background: none; box-shadow: none }
.sign-in-again[open] { display: grid; gap: 1rem }
.sign-in-again > .row { order: -1 }
.sign-in-again::backdrop { background: var(--background) }
fieldset[name=code] { display: contents }

/* Routes, as cards side by side */
.routes { display: grid; gap: 1rem; grid-template-columns: repeat(auto-fill, minmax(min(100%, 22rem), 1fr)) }
.route { display: flex; flex-direction: column; gap: .75rem }
.route > header { display: flex; margin: 0; align-items: center; justify-content: space-between; gap: .5rem }
.route h3 { margin: 0 }
.route ul:empty { display: none }
.route ul { display: grid; gap: .625rem; margin: 0; padding: 0; list-style: none }
.route li { display: flex; align-items: start; gap: .625rem }
.route li > span:first-of-type { flex: 1 }
.route .badge, .row-buttons { flex: none; white-space: nowrap }

.mark { display: block; font-weight: 600 }
.conditions > li { align-items: center }

/* The bursar's dialogs */
.editor { width: 38rem }
.choices { display: grid; gap: .5rem }

/* A line of news, with its buttons at the end */
.notice { display: flex; flex-wrap: wrap; align-items: center; gap: .5rem }
.notice > p { flex: 1 1 18rem; max-width: none; margin: 0 }

/* A case: the work on one side, and the routes on the other */
.case { display: grid; gap: 2rem; align-items: start; grid-template-columns: minmax(0, 3fr) minmax(0, 2fr) }
.case > * { display: grid; gap: 1.5rem; min-width: 0 }
.case section { display: grid; gap: .75rem }
.case h2, .case section > *, .route > * { margin: 0 }
.case form { max-width: none }
.list small { white-space: normal }
@media (max-width: 56rem) { .case { grid-template-columns: minmax(0, 1fr) } }

/* Each standing has one color, wherever it's shown. */
.is-met { --tone: light-dark(#17703f, #6fd39a) }
.is-failed { --tone: light-dark(#a8352b, #f59b91) }
.is-unsure { --tone: light-dark(#8a5a00, #f0bf5c) }
.is-waiting { --tone: var(--primary-text) }
.is-idle { --tone: var(--muted-foreground) }

.result { display: flex; gap: 1rem; align-items: center; padding: 1.25rem 1.5rem; border-radius: var(--radius); background: color-mix(in oklab, var(--tone) 11%, var(--background)) }
.result > svg { flex: none; width: 2.5rem; height: 2.5rem; color: var(--tone) }
.result h2 { font: 600 1.5rem/1.2 var(--font-heading); color: var(--tone); margin: 0 0 .25rem }
.result p { margin: 0 }

.news { display: grid; gap: .25rem }
.news p { margin: 0; max-width: none }
.written { margin: 0; white-space: pre-wrap }

.question { display: grid; gap: 1rem; padding: 1.75rem }
.question h2 { font: 600 1.625rem/1.25 var(--font-heading) }
.question p { margin: 0 }
.question .answer-buttons { display: grid; grid-template-columns: repeat(3, 1fr); gap: .75rem }
.question .answer-buttons button { min-height: 3.25rem; font-size: 1.0625rem }
/* A spinner would widen the button, and move its neighbors just as a slip is being corrected. */
.answer-buttons [aria-busy=true] { opacity: .6 }
.answer-buttons [aria-busy=true]::before { content: none }
.entries > li { align-items: center; flex-wrap: wrap }
.entries > li > div:first-child { flex: 1 1 16rem }
.entries .answer-buttons { flex: none }
.entries [aria-pressed=true] { background: var(--primary); color: var(--primary-foreground) }
.check { display: grid; flex: 1 1 100%; gap: .125rem; max-width: none; margin: 0; padding: .125rem 0 .125rem .75rem; border-inline-start: 3px solid var(--primary); font-size: .875rem }
.check small { color: var(--muted-foreground) }
.objection { max-width: none; margin: 0 }

.route-map .route { padding: 1rem }
.route-map li { font-size: .875rem }
.route-map li > svg { flex: none; margin-top: .125rem; color: var(--tone) }
.route-map li > small { flex: none; color: var(--tone); font-weight: 600 }
.route-map li.is-idle { color: var(--muted-foreground) }
.route-map .closed { background: none; border-style: dashed; box-shadow: none }
.track { display: flex; gap: 3px }
.track > span { flex: 1; height: .375rem; border-radius: 1rem; background: var(--tone) }
.track > .is-waiting, .track > .is-idle { background: var(--border) }

/* The office's lists */
[role=tablist] { flex-wrap: wrap }
.person { display: grid; line-height: 1.3 }
.person small { color: var(--muted-foreground); font-weight: 400 }
.listed { max-height: 40dvh; overflow-y: auto; margin: 0; border-block: 1px solid var(--border) }
.grant-report ul { display: grid; flex: 1 1 100%; gap: .375rem; margin: 0; padding: 0; list-style: none }
.holdups > li { align-items: center }
.holdups progress { flex: none; width: min(14rem, 20vw) }
.holdups span { flex: none; width: 6.5rem; text-align: end }

/* On a phone a row is a card, where this cell gets a line of its own, after the others. */
td:has(.refusal-time) { flex-basis: 100%; order: 1 }

.history ol { display: grid; gap: .875rem; margin: .5rem 0 0; padding: 0; list-style: none }
.history li { display: grid; gap: .375rem }
.history li > p:first-child { display: flex; justify-content: space-between; gap: 1rem; max-width: none; margin: 0; font-size: .875rem; color: var(--muted-foreground) }
.history b { color: var(--foreground); font-weight: 600 }
.history time { flex: none }
.history .written { justify-self: start; padding: .625rem .875rem; border-radius: var(--radius); background: var(--muted) }
.history .from-office .written { background: color-mix(in oklab, var(--primary) 12%, var(--background)) }

/* The visitor's screen */
.welcome { display: grid; grid-template-columns: repeat(auto-fit, minmax(min(100%, 22rem), 1fr)); gap: 2.5rem 4rem; align-items: center; align-content: center; max-width: 64rem; min-height: 100dvh; margin-inline: auto; padding: 2rem 1.25rem }
.welcome > div:first-child { display: grid; gap: 1rem; font-size: 1.0625rem }
.welcome h1, .welcome p { margin: 0 }
.welcome h1 { font-size: clamp(2rem, 5vw, 3.25rem); line-height: 1.08 }
.welcome-name { display: flex; align-items: center; gap: .5rem; color: var(--primary-text); font-weight: 600 }
.welcome ul { display: grid; gap: .875rem; margin: .75rem 0 0; padding: 0; list-style: none }
.welcome li { display: flex; gap: .75rem }
.welcome li > svg { flex: none; width: 1.375rem; height: 1.375rem; color: var(--tone) }

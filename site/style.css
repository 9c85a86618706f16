@import "stet/look";

/* The build works out the page's colors from this one. `stet doc PAGE-PARTS.look` has the other settings, and the classes. */
@palette { color: #31489c; gray: warm }

:root { --font-heading: "Iowan Old Style", "Palatino Linotype", Palatino, Charter, Georgia, serif }

.account-link { display: flex; align-items: center; gap: .5rem; color: inherit; text-decoration: none }
.short-form { max-width: 28rem }

.sign-in { width: 100%; max-width: 24rem; margin-inline: auto }
.signed-out { visibility: hidden }
.sign-in-again { width: 26rem; border: 0; background: none; box-shadow: none }
.sign-in-again[open] { display: grid; gap: 1rem }
.sign-in-again > .row { order: -1 }
.sign-in-again::backdrop { background: var(--background) }
fieldset[name=code] { display: contents }

/* Routes, as cards side by side */
.routes { display: grid; gap: 1rem; grid-template-columns: repeat(auto-fill, minmax(min(100%, 22rem), 1fr)) }
.route { display: flex; flex-direction: column; gap: .75rem }
.route > header { display: flex; align-items: center; justify-content: space-between; gap: .5rem }
.route h3 { margin: 0; overflow-wrap: anywhere }
.route ul { display: grid; gap: .625rem; margin: 0; padding: 0; list-style: none }
.route li { display: flex; align-items: start; gap: .625rem }
.route li > span:first-of-type { flex: 1; overflow-wrap: anywhere }
.route .badge, .row-buttons { flex: none; white-space: nowrap }

/* The bursar's dialogs */
.editor { width: 38rem }
.choices { display: grid; gap: .5rem }

/* A line of news, with its buttons at the end */
.notice { display: flex; flex-wrap: wrap; align-items: center; gap: .5rem }
.notice > p { flex: 1 1 18rem; margin: 0 }

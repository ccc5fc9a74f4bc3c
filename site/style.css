@import "stet/look";

/* The yellow of a hard hat, on the grays of concrete. */
@palette { color: #f5b301; gray: warm }

:root { --radius: 8px }

.brand svg { box-sizing: content-box; padding: .3rem; border-radius: 6px; background: #f5b301; color: #1c1917 }

/* Signing in */
.lobby { width: 100%; max-width: 27rem; margin-inline: auto; padding: 10vh 1rem 2rem }
.lobby .brand { display: flex; align-items: center; gap: .6rem; font-size: 1.25rem; font-weight: 700; color: inherit; text-decoration: none }
.sign-in { width: 100% }
.signed-out { visibility: hidden }
.sign-in-again { width: 26rem; border: 0; background: none; box-shadow: none }
.sign-in-again[open] { display: grid; gap: 1rem }
.sign-in-again > .row { order: -1 }
.sign-in-again::backdrop { background: var(--background) }
fieldset[name=code] { display: contents }

/* Forms */
.fields { display: grid; grid-auto-flow: column; grid-auto-columns: minmax(0, 1fr); gap: .75rem; align-items: start }
dialog form > p, .card > footer > p { margin: 0 }
label[for] { margin-bottom: .3rem }
form.short { max-width: 30rem }

/* A machine's icon, tag and name */
.machine-label { display: flex; align-items: center; gap: .7rem; min-width: 0 }
.machine-label a, .two-lines a { font-weight: 650; color: inherit }
.machine-label small { display: block; color: var(--muted-foreground); font-weight: 400; white-space: normal }
.kind-icon { display: grid; place-items: center; flex: none; width: 2.25rem; height: 2.25rem; border-radius: var(--radius); background: color-mix(in srgb, #f5b301 22%, transparent) }

.stay-cards { display: grid; grid-template-columns: repeat(auto-fill, minmax(min(21rem, 100%), 1fr)); gap: 1rem }
h2 > a { color: inherit; text-decoration: none }
h2 > a:hover { text-decoration: underline }

.two-lines small { display: block; color: var(--muted-foreground); font-weight: 400 }

/* Choosing a machine to take */
.machine-picker { width: 32rem }
.machine-picker [role=listbox] { max-height: min(26rem, 55dvh); overflow-y: auto }
.machine-picker [role=option] { flex: none; justify-content: start; background: none; text-align: start }
.machine-picker [role=option]:is(:hover, [aria-selected=true]) { background: var(--accent) }
.machine-option { display: flex; align-items: center; gap: .7rem; padding-block: .35rem; white-space: normal }
.machine-option.muted .kind-icon { background: var(--muted) }

.week-ahead { display: grid; grid-template-columns: repeat(auto-fit, minmax(min(21rem, 100%), 1fr)); align-items: center; gap: 1rem }
.stats { margin-bottom: 1rem }

/* An alert with a button at its end */
.alert.notice { display: flex; flex-wrap: wrap; align-items: center; justify-content: space-between; gap: .5rem 1rem }
.alert.notice > * { margin: 0 }

.log p { margin: 0 }

/* Why a late correction was made */
.reason { overflow-wrap: anywhere; white-space: normal }
.late-mark { margin: .25rem 0 0 }

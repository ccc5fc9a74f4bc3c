.stay-card { display: grid; gap: 1rem; grid-template-rows: 1fr auto auto auto }
.stay-card > :is(header, footer) { display: flex; flex-wrap: nowrap; justify-content: space-between; gap: .75rem; margin: 0 }
.stay-card > header { align-items: start }
.stay-card > footer { align-items: center; font-size: .875rem }
.stay-card > footer > .row { flex: none; gap: .25rem }

.so-far { text-align: end; flex: none }
.so-far strong { font-size: 1.125rem }
.so-far small { display: block; color: var(--muted-foreground) }

.outlook { display: grid; grid-template-columns: 1fr 1fr; gap: 1rem; margin: 0 }
.outlook dt { color: var(--muted-foreground); font-size: .8125rem }
.outlook dd { margin: 0; font-size: 1.25rem; font-weight: 650 }
.outlook dd.muted { font-size: .8125rem; font-weight: 400 }

.next-days { display: flex; flex-wrap: wrap; gap: 3px; margin: 0; padding: 0; list-style: none }
.next-days li { flex: 1; display: grid; margin: 0; padding: .35rem .15rem; border-radius: 5px; background: var(--muted); color: var(--muted-foreground); font-size: .75rem; text-align: center; white-space: nowrap }
.next-days .paid { background: light-dark(#d9f2e0, #14391f); color: light-dark(#14602e, #9be0b0) }
.next-days .costs { background: light-dark(#fdeeba, #463507); color: light-dark(#624500, #fadf8e) }

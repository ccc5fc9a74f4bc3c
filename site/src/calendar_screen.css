.calendar { overflow-x: auto; border: 1px solid var(--border); border-radius: var(--radius); background: var(--card) }
.lane { display: grid; grid-template-columns: 12rem 1fr; min-width: 52rem }
.lane + .lane { border-top: 1px solid var(--border) }

.name { position: sticky; inset-inline-start: 0; z-index: 1; padding: .5rem .75rem; background: var(--card); border-inline-end: 1px solid var(--border) }
.name > * { display: block; overflow: hidden; text-overflow: ellipsis; white-space: nowrap }
.name small { color: var(--muted-foreground) }

.track { position: relative; display: grid; grid-auto-flow: column; grid-auto-columns: minmax(0, 1fr) }
.day { padding-block: .4rem; color: var(--muted-foreground); font-size: .75rem; text-align: center }
.weekend { background: color-mix(in srgb, var(--muted) 70%, transparent) }
.today { background: color-mix(in srgb, #f5b301 25%, transparent); color: inherit; font-weight: 700 }

/* A bar is out of the flow, so it lies over its days' columns without pushing them along. */
.bar { position: absolute; inset: .65rem 1px; width: auto; height: auto; justify-content: start; padding: 0 .4rem; border: 1px solid color-mix(in srgb, currentColor 30%, transparent); border-radius: 5px; text-decoration: none }
.bar span { overflow: hidden; text-overflow: ellipsis; white-space: nowrap }
.goes-on { border-inline-end-style: dashed; border-start-end-radius: 0; border-end-end-radius: 0 }

@media (max-width: 40rem) {
  .lane { grid-template-columns: 6.5rem 1fr; min-width: 46rem }
}

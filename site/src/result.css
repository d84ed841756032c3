.result { --gap: 1.5rem }
.result h2 { font-size: 1.6rem; overflow-wrap: anywhere }
.columns { --column-width: 17rem; --gap: 1rem; align-items: stretch }
.by-nights, .by-heads { padding: 1rem 1.25rem 1.25rem; border-radius: var(--radius) }
.by-nights { --bar: var(--night); background: var(--night-tint) }
.by-heads { --bar: var(--primary); background: color-mix(in oklab, var(--primary) 7%, var(--background)) }

header { display: flex; justify-content: space-between; align-items: baseline; gap: 1rem }
h3 { margin: 0; font-size: 1rem }
ol { display: grid; gap: 1rem; margin: 1rem 0 0; padding: 0; list-style: none }
li { display: grid; grid-template-columns: 1fr auto; gap: .3rem 1rem; margin: 0 }
.option { overflow-wrap: anywhere }
.score { font-variant-numeric: tabular-nums; white-space: nowrap }
.leader { font-weight: 650 }

li :global(.bar) { grid-column: 1 / -1; height: .9rem; background: var(--background) }
li :global(.bar > div) { background: var(--bar); opacity: .45 }
.leader :global(.bar > div) { opacity: 1 }

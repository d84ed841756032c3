ul { margin-inline: 0; padding: 0; list-style: none }

/* A title's link covers its whole card or row. */
li { position: relative; margin: 0; overflow-wrap: anywhere }
li a { color: inherit; font-weight: 600; text-decoration: none }
li a::after { content: ""; position: absolute; inset: 0 }
li:hover a { color: var(--primary-text) }

.open-questions { display: grid; grid-template-columns: repeat(auto-fill, minmax(min(19rem, 100%), 1fr)); gap: 1rem }
.open-questions > li { --gap: .7rem; display: flex; flex-direction: column }
.open-questions h2 { font-size: 1.25rem }
.open-questions :global(.turnout) { margin-top: auto; padding-top: .5rem; font-size: .9em; color: var(--muted-foreground) }
.needs-vote { border-color: var(--primary); box-shadow: inset 0 3px var(--primary) }
.weight-line { display: flex; align-items: center; gap: .4em; color: var(--night); font-weight: 600 }

.past-questions li, .drafts li {
  display: grid; grid-template-columns: repeat(auto-fit, minmax(min(18rem, 100%), 1fr)); gap: .4rem 2rem;
  padding-block: .85rem;
}
.past-questions li + li, .drafts li + li { border-top: 1px solid var(--border) }
.past-questions small { display: block }
.outcome b { color: var(--night) }

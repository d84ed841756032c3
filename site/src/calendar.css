.months { display: grid; grid-template-columns: repeat(auto-fill, minmax(13.5rem, 1fr)); gap: 1.5rem }
.month { margin: 0; max-width: 24rem }
figcaption { display: flex; justify-content: space-between; margin-bottom: .5rem; font-size: 1em; color: inherit }
figcaption span { color: var(--muted-foreground) }

.days { display: grid; grid-template-columns: repeat(7, 1fr); gap: 3px; text-align: center }
.days small { color: var(--muted-foreground) }
.days .night, .uncounted { display: grid; place-items: center; height: 2.1rem; border-radius: 5px; font-size: .85em }
.uncounted { color: var(--muted-foreground); opacity: .45 }
[aria-current=date] { outline: 2px solid var(--primary); outline-offset: 1px; font-weight: 700 }

.strip { display: grid; grid-template-columns: repeat(31, minmax(0, 1fr)); gap: 1px; width: 100%; font-size: .55rem; container-type: inline-size }
.strip .night { height: 1.5rem; border-radius: 2px; line-height: 1.5rem; text-align: center }
/* A number needs room for two digits, even in bold, and for the gap and today's outline. */
@container (width < calc(31 * (2ch + 4px))) { .strip .night span { display: none } }
.strip [aria-current=date] { outline-offset: 0; z-index: 1 }

.stepper { --gap: .25rem; flex-wrap: nowrap }
.legend { display: flex; flex-wrap: wrap; gap: .25rem 1rem; margin: 0; padding: 0; list-style: none; font-size: .85em; color: var(--muted-foreground) }
.legend li { display: flex; align-items: center; gap: .4em; margin: 0 }
.legend .night { width: 1em; height: 1em; border-radius: 3px }

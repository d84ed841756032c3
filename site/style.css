@import "stet/look";

/* Red dirt for what you can press, and the night sky for nights in camp. */
@palette { color: #b5471d; gray: warm }

:root {
  --sky: #1b1f45;
  --night: light-dark(#373f8c, #9aa3f5);
  --on-night: light-dark(#fff, #14173a);
  --night-tint: light-dark(#eaecfb, #20233f);
  --font-size: 15px;
}

.shell > header { background: var(--sky); color: var(--foreground) }
.shell > header nav { --muted-foreground: #b9bde0; background: var(--sky) }
.shell > header nav a:is(:hover, [aria-current]) { background: #ffffff1c }
.shell .brand svg { color: #ffe2a0 }
/* What people type may have no spaces, as a link doesn't. */
.shell > main :is(h1, h2, p, .options li) { overflow-wrap: anywhere }
.shell > main > :is(hgroup, .question-heading, .stats, .invite) { margin-bottom: 1.75rem }
.stats { grid-template-columns: repeat(3, auto) }
.stats dd { font-size: clamp(1.1rem, 3.5vw, 1.9rem) }
.account { flex-wrap: nowrap; justify-content: space-between }
.account a { display: flex; align-items: center; gap: .5rem; min-width: 0; color: inherit; text-decoration: none }
.account .wide-only { overflow: hidden; text-overflow: ellipsis; white-space: nowrap }
.short-form { max-width: 30rem }
.long-form { max-width: 42rem }
.invite { max-width: none }
.invite .fields > div { flex-basis: 11rem }
.long-form h2, .card > h2 { font-size: 1.1rem }

.bar { height: .6rem; border-radius: 1rem; background: var(--muted); overflow: hidden; print-color-adjust: exact }
.bar > div { height: 100%; border-radius: inherit; background: var(--night) }
.voter { padding-block: .3rem }
.voter, .voter .badge { height: auto; white-space: normal; overflow-wrap: anywhere }
.weight-cell { width: 45% }
.weight { display: grid; grid-template-columns: 1fr 2.2em; align-items: center; gap: .5rem }

/* On a wide screen, the reader's weight runs down beside the ballot and the roll. */
.voting { display: grid; grid-template-columns: minmax(0, 1fr); gap: 1.5rem; align-items: start }
@media (min-width: 62rem) {
  .voting:has(.my-weight) { grid-template: auto 1fr / minmax(0, 3fr) minmax(0, 2fr) }
  .voting > .my-weight { grid-area: 1 / 2 / 3 }
}
.roll { margin-top: 1rem }
.roll h2 { font-size: 1.1rem }
.turnout { display: grid; gap: .4rem }
.turnout .bar > div { background: var(--muted-foreground) }
.my-weight { background: var(--night-tint) }
.my-weight .night-away { background: var(--card) }
.my-weight h2 { color: var(--night); font-size: 2.25rem; line-height: 1.15 }

.question-heading { --gap: .6rem }
.details { max-width: 46rem; white-space: pre-line }
.dates { display: inline-flex; align-items: center; gap: .4em }

/* A form, with a preview beside it that stays in view. */
.workbench { display: grid; grid-template-columns: minmax(0, 28rem) minmax(0, 1fr); gap: 2rem; align-items: start }
.workbench > aside { position: sticky; top: 1.5rem }
.workbench h2 { font-size: 1.1rem }
@media (max-width: 66rem) { .workbench { grid-template-columns: minmax(0, 1fr) } }
.entry { --gap: .6rem; padding: .75rem; border-radius: var(--radius); background: var(--muted) }
.fields { display: flex; flex-wrap: wrap; align-items: start; gap: .6rem }
.fields > div { flex: 1 1 8rem; min-width: 0 }
.fields > button { align-self: end }
.fields input { width: 100%; min-width: 0 }
.board-month { margin: 0; font-size: 1.15rem }
.strip-cell { width: 55% }
.entry-title { justify-content: space-between }
/* In a table, an entry's dates follow it or go under it, nearer than any other entry. A line down
   the side tells one roster from the next. */
td .roster-lines { display: grid; gap: .45rem; margin-block: .2rem; padding-inline-start: .6rem; border-inline-start: 2px solid var(--border) }
td .roster-lines li { flex-wrap: wrap; justify-content: start; gap: 0 .3em; min-height: 0; padding: 0; border: 0 }
td .roster-lines li > div { flex: initial }
.person, .row-link { white-space: normal; overflow-wrap: anywhere }
.person small { display: block }
dialog { text-align: start }  /* One in a table's last cell would inherit its alignment. */
.add { justify-self: start }

/* Filled cells are the nights that count. Leave is hatched, so color isn't the only sign. */
.night { background: light-dark(#edeae4, #2b2825); color: var(--muted-foreground); print-color-adjust: exact }
.night-swing { background: var(--night); color: var(--on-night) }
.night-extra { background: light-dark(#0f7378, #67d0d4); color: var(--on-night) }
.night-leave {
  background: repeating-linear-gradient(135deg, #e9a92f66 0 3px, #e9a92f22 3px 6px); color: var(--foreground);
}

/* The screens for visitors have dusk over the camp beside their form. */
.splash { display: grid; grid-template-columns: 1fr 1fr; min-height: 100dvh }
.splash > header {
  display: grid; align-content: center; gap: 1rem; padding: clamp(1.5rem, 6vw, 5rem);
  background: linear-gradient(var(--sky) 55%, #4b2b57 82%, #b5471d); color: #fff;
}
.splash > header svg { width: 3rem; height: 3rem; color: #f6c667 }
.splash > header > * { margin: 0 }
.splash h1 { font-size: clamp(1.75rem, 4vw, 3rem); line-height: 1.1 }
.splash > header p { max-width: 28rem; font-size: 1.15rem }
.splash > main { width: min(100%, 27rem); margin: auto; padding: 1.5rem }
@media (max-width: 48rem) {
  .splash { grid-template: auto 1fr / 1fr }
  .splash > main { margin-top: 0 }
}

.sign-in { width: 100%; max-width: 24rem; margin-inline: auto }
.signed-out { visibility: hidden }
.sign-in-again { width: 26rem; border: 0; background: none; box-shadow: none }
.sign-in-again[open] { display: grid; gap: 1rem }
.sign-in-again > .row { order: -1 }
.sign-in-again::backdrop { background: var(--background) }

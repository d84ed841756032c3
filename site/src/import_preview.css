.stats.outcomes { grid-template-columns: repeat(4, auto) }
.remark p { margin: 0; max-height: 9rem; overflow-y: auto; overflow-wrap: anywhere }
.person { width: max-content; max-width: 15rem }

.check { display: grid; grid-template-columns: 1.15rem minmax(0, 1fr); gap: .6rem; border: 0; padding: 0; margin: 0 }
.check > :global(svg) { width: 1.15rem; height: 1.15rem; margin-top: .1rem }
.check > .stack, .chips { --gap: .3rem }
h3 { font-size: .95rem; margin: 0 }
.check :global(p) { color: var(--muted-foreground) }
.spot { min-width: 2.6rem; padding-inline: .3rem; font-variant-numeric: tabular-nums }
.losses { display: grid; gap: .5rem; margin: .2rem 0 0; padding: 0; list-style: none }
.losses:empty { display: none }
.losses li { display: grid; grid-template-columns: auto minmax(0, 1fr) auto; gap: 0 .5rem; align-items: center; margin: 0; line-height: 1.25 }
.losses b { font-weight: 500; overflow-wrap: anywhere }
.losses small { display: block }
.losses blockquote { grid-column: 1 / -1; line-height: 1.4 }

.figures { display: flex; flex-wrap: wrap; justify-content: center; gap: .25rem 2rem; margin: 0 }
.figures > div { display: flex; align-items: baseline; gap: .5rem; border: 0; padding: 0 }
.figures dd { margin: 0; font-size: 1.25rem }
.figures small { display: inline; font-size: .85rem; font-weight: 400; letter-spacing: 0; color: var(--muted-foreground) }
.facts { display: grid; justify-items: start; gap: .1rem }
.facts > * { margin: 0; overflow-wrap: anywhere }

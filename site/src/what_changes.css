.notable { padding-top: .75rem; border-top: 1px solid var(--border) }
h3 { margin: 0; font-size: .95rem }
ul { margin: .25rem 0 0; padding: 0; list-style: none; overflow-wrap: anywhere }
li { margin: 0 }

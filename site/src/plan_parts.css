.figures { margin: 0 }
.figures small { font-size: .85rem; font-weight: 400; letter-spacing: 0; color: var(--muted-foreground) }
.details p { overflow-wrap: anywhere }

h1 { overflow-wrap: anywhere }
.request { display: flex; flex-wrap: wrap; align-items: center; gap: 1rem 1.5rem }
.request.unanswered { border-color: var(--corner); box-shadow: 0 0 0 1px var(--corner) }
.request > * { margin: 0 }
.request > .stack { flex: 1 1 18rem; min-width: 0; --gap: .35rem }
.request h2 { font-size: 1.1rem }
.close-ups { flex-wrap: nowrap; --gap: .5rem }

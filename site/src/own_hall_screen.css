h1 { overflow-wrap: anywhere }
.request { display: flex; flex-wrap: wrap; align-items: center; gap: 1rem 1.5rem }
.request.unanswered { border-color: var(--corner); box-shadow: 0 0 0 1px var(--corner) }
.request > * { margin: 0 }
.request > .stack { flex: 1 1 18rem; min-width: 0; --gap: .35rem }
.request h2 { font-size: 1.1rem }
.close-ups { flex-wrap: nowrap; --gap: .5rem }

/* On paper the map comes straight after the hall's name, and says which drawing it is. */
.drawing-name { display: none; font-weight: 600 }
@media print {
  :global(main):has(> .request) { display: flex; flex-direction: column }
  .request { order: 1; break-inside: avoid }
  .request.unanswered { box-shadow: none }
  .drawing-name { display: block }
}

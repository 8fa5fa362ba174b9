.cards { display: grid; grid-template-columns: repeat(auto-fill, minmax(min(19rem, 100%), 1fr)); gap: 1rem; padding: 0; list-style: none }
.card { position: relative; margin: 0 }
.card:hover { border-color: var(--primary) }
.card h2 { font-size: 1.1rem; overflow-wrap: anywhere }
.card h2 a { color: inherit; text-decoration: none }

/* The title's link covers its whole card. */
.card h2 a::after { content: ""; position: absolute; inset: 0 }

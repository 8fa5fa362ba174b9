@import "stet/look";

/* Blueprint blue. Green, amber and red are kept for exits, corners and failures. */
@palette { color: #2450a8; gray: cool }

/* The colors of a floor plan. */
:root {
  --floor: light-dark(#f4f6fa, #151a24);
  --floor-line: light-dark(#e0e5ee, #222938);
  --wall: light-dark(#2c3650, #6c7896);
  --free-booth: light-dark(#d6e2f8, #27375c);
  --assigned-booth: light-dark(#2f5ab4, #3f68c4);
  --someone-elses-booth: light-dark(#b4bccb, #464e60);
  --pillar: light-dark(#465067, #7a849c);
  --exit: #12804a;
  --corner: #f5b021;
  --failing: #cf2e2e;
}

.form-card { max-width: 30rem }

.sign-in { width: 100%; max-width: 24rem; margin-inline: auto }
.signed-out { visibility: hidden }
.sign-in-again { width: 26rem; border: 0; background: none; box-shadow: none }
.sign-in-again[open] { display: grid; gap: 1rem }
.sign-in-again > .row { order: -1 }
.sign-in-again::backdrop { background: var(--background) }
fieldset[name=code] { display: contents }

/* A card for each hall, whose title's link covers all of it. */
.cards { display: grid; grid-template-columns: repeat(auto-fill, minmax(min(19rem, 100%), 1fr)); gap: 1rem; padding: 0; list-style: none }
.cards .card { position: relative; margin: 0 }
.cards .card:hover { border-color: var(--primary) }
.cards h2 { font-size: 1.1rem; overflow-wrap: anywhere }
.cards h2 a { color: inherit; text-decoration: none }
.cards h2 a::after { content: ""; position: absolute; inset: 0 }

/* A map, with cards beside it. */
.workspace { display: grid; grid-template-columns: minmax(0, 1fr) 20rem; gap: 1.5rem; align-items: start }
.workspace aside .card { padding: 1rem; --gap: .75rem }
.workspace .hint { max-width: none; text-align: center; font-size: .85rem }
.workspace aside h2 { font-size: 1rem }
@media (width < 60rem) { .workspace { grid-template-columns: minmax(0, 1fr) } }

/* Someone's reason, in their own words. */
blockquote { margin: .35rem 0; padding: 0 0 0 .6rem; border-inline-start: 3px solid var(--border); white-space: pre-line; overflow-wrap: anywhere }

@media print {
  .screen-only, [role=tablist], .shell > header { display: none }
  .shell > main { padding-block: 0 }
}

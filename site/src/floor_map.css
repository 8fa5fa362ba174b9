/* A square is never too small for a finger, so a large hall scrolls sideways on a phone. */
.scroller { overflow-x: auto; padding: 0 3px 3px 0 }
.map {
  display: grid;
  grid-template: auto auto / 1.4rem minmax(calc(var(--columns) * 1.6rem), calc(var(--columns) * 3.4rem));
  justify-content: safe center;
  user-select: none;
  print-color-adjust: exact;
}

/* Paper can't scroll, so there the squares shrink to fit. The rest of the sheet's height is for the
   hall's name above the map, and its legend below. */
@media print {
  .scroller { overflow: visible; break-inside: avoid }
  .map { grid-template-columns: 1.4rem minmax(0, calc(var(--columns) * min(3.4rem, 61vh / var(--rows)) + 6px)) }
}

.letters, .numbers { display: grid; place-items: center; font-size: .7rem; color: var(--muted-foreground) }
.letters { grid-area: 1 / 2; grid-template-columns: repeat(var(--columns), 1fr); padding: 0 3px 2px }
.numbers { grid-area: 2 / 1; grid-template-rows: repeat(var(--rows), 1fr); padding: 3px 0 }
.current { color: var(--primary-text); font-weight: 700 }

.floor { grid-area: 2 / 2; position: relative; container-type: inline-size; border: 3px solid var(--wall); border-radius: 4px; background: var(--floor) }
[role=grid] { display: grid; grid-template-columns: repeat(var(--columns), minmax(0, 1fr)); grid-auto-rows: calc(100cqw / var(--columns)); font-size: calc(100cqw / var(--columns)); cursor: pointer }
[role=grid].drawing { cursor: crosshair; touch-action: none }
[role=row] { display: contents }

/* When the arrows scroll to a square, it clears the page's bars and the map's rulers. */
[role=gridcell] { scroll-margin: 5rem 2rem }

/* Inside a cell, 1em is the length of a square's side. */
.cell { position: relative; display: grid; place-content: center; justify-items: center; aspect-ratio: 1; overflow: hidden; line-height: 1.05 }
.cell:not(.aisle) { margin: .04em; border-radius: .1em }
.cell b { font-size: max(.33em, 9px) }
.cell small { font-size: max(.29em, 9px); color: inherit; font-variant-numeric: tabular-nums }
.cell b + small { font-size: max(.24em, 8px) }
.cell :global(svg) { width: .6em; height: .6em }
.cell.joined { grid-area: span var(--depth) / span var(--width); aspect-ratio: auto }

/* Which of a joined booth's squares the arrows or a tool would start from. */
.cursor { position: absolute; display: none; left: calc(var(--across) * 1em); top: calc(var(--down) * 1em); width: .92em; height: .92em; border: 1px dashed; border-radius: .1em }
:is(.drawing, :focus-visible) .cursor { display: block }

.aisle { box-shadow: inset 0 0 0 .5px var(--floor-line) }
.free { background: var(--free-booth); color: var(--foreground) }
.assigned { background: var(--assigned-booth); color: #fff }
.someone-elses { background: var(--someone-elses-booth); color: var(--foreground) }
.exit { background: var(--exit); color: #fff }
.pillar { background: radial-gradient(circle closest-side, var(--pillar) 82%, transparent 86%) }
.aisle.out-of-reach { background: repeating-linear-gradient(135deg, transparent 0 4px, color-mix(in srgb, var(--failing) 24%, transparent) 4px 6px) }
.out-of-reach:not(.aisle) { background: var(--failing); color: #fff }
.losing { box-shadow: inset 0 0 0 max(.09em, 3px) var(--corner) }

.corner::before { content: ""; position: absolute; top: 0; right: 0; width: max(.3em, 8px); aspect-ratio: 1; background: var(--corner); clip-path: polygon(0 0, 100% 0, 100% 100%) }
.changed::after { content: ""; position: absolute; top: 2px; left: 2px; width: max(.17em, 6px); aspect-ratio: 1; border-radius: 50%; background: #a838d8; box-shadow: 0 0 0 1px #fff }
[aria-selected=true] { outline: 2px solid var(--foreground); z-index: 1 }

/* A route runs over a joined booth and under its label, and has a pale edge to stand out there. */
.cell.joined { z-index: auto }
.joined > :is(b, small) { z-index: 1; padding-inline: .2em; background: inherit }
.route { filter: drop-shadow(0 0 1px var(--floor)) drop-shadow(0 0 .5px var(--floor)) }

.route, .drag { position: absolute; inset: 0; width: 100%; height: 100%; pointer-events: none }
.route polyline { fill: none; stroke: var(--exit); stroke-width: .13; stroke-linecap: round; stroke-linejoin: round; stroke-dasharray: .2 .22 }
.route .too-long { stroke: var(--failing) }
.drag { z-index: 2; overflow: visible }
.drag rect { fill: none; stroke: var(--foreground); stroke-width: 2px; stroke-dasharray: 6 4; vector-effect: non-scaling-stroke }
.drag .refused { stroke: var(--failing); fill: color-mix(in srgb, var(--failing) 15%, transparent) }

.legend { display: flex; flex-wrap: wrap; justify-content: center; gap: .3rem .9rem; margin: 0; padding: 0; list-style: none; font-size: .78rem; color: var(--muted-foreground); print-color-adjust: exact }
.legend li { display: flex; align-items: center; gap: .35rem; margin: 0 }
.legend .cell { font-size: 1rem; width: 1em }
.legend .aisle { box-shadow: inset 0 0 0 1px var(--border) }

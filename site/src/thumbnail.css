svg { display: block; width: 100% }
.whole { height: 10rem }
figure { width: 5.5rem; margin: 0; text-align: center }
figure svg { border: 1px solid var(--border); border-radius: 6px }
figcaption { font-size: .8rem; color: var(--muted-foreground) }

.floor { fill: var(--floor); stroke: var(--wall) }
.ring { fill: none; stroke: var(--corner) }
.floor, .ring { stroke-width: 2px; vector-effect: non-scaling-stroke }
.free { fill: var(--free-booth) }
.assigned { fill: var(--assigned-booth) }
.someone-elses { fill: var(--someone-elses-booth) }
.pillar { fill: var(--pillar) }
.exit { fill: var(--exit) }

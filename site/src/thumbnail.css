svg { display: block; width: 100%; height: 10rem }
.floor { fill: var(--floor); stroke: var(--wall); stroke-width: 2px; vector-effect: non-scaling-stroke }
.free { fill: var(--free-booth) }
.assigned { fill: var(--assigned-booth) }
.pillar { fill: var(--pillar) }
.exit { fill: var(--exit) }

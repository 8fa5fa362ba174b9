.toolbar { --gap: .5rem }
.steps { --gap: 0 }
.end { min-height: 2.25rem }
@media (width < 30rem) { .segmented :global(svg) { display: none } }

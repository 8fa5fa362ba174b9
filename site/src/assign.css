.assign { display: flex; gap: .4rem }
.assign > :global(input) { flex: 1; min-width: 0 }

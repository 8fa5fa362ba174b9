h1 { overflow-wrap: anywhere }
@media print { h1 :global(.badge) { display: none } }
h1 :global(.badge) { vertical-align: middle; letter-spacing: 0 }

h1 { overflow-wrap: anywhere }
h1 :global(.badge) { vertical-align: middle; letter-spacing: 0 }

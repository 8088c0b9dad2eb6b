.lure { fill: var(--slime); stroke: #b9f5e455; stroke-width: 16 }
.lure-handle circle { fill: #0006 }

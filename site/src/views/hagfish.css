path {
  fill: none;
  stroke-linejoin: round;
}

.shadow,
.slime,
.pores,
.barbels,
.eyespots {
  stroke-linecap: round;
}

.shadow { stroke: #0006; stroke-width: 19 }
.slime { stroke: var(--slime); stroke-opacity: 0.1 }
.fin { fill: #d3a9c0bb }
.edge { fill: #24101c }
.flank { fill: #75516f }
.back { fill: #a9829a }
.gloss { fill: #dcc2cd }
.pores { stroke: #f3d9d4; stroke-width: 1.8 }
.barbels { stroke: #dcb4c6; stroke-width: 2.4 }
.eyespots { stroke: #f8ece6; stroke-width: 4 }

.collar {
  fill: var(--slime);
  fill-opacity: 0.22;
  stroke: var(--slime);
  stroke-opacity: 0.5;
  stroke-width: 1.5;
}

.loosened { stroke: #fffbe8; stroke-width: 11; stroke-linecap: round }
.pop { fill: none; stroke: #fffbe8; stroke-width: 2.5 }

.carried,
.drifting { stroke: #070d14; stroke-width: 0.9 }

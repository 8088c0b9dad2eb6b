.forecast,
.promised {
  stroke-width: 3.5;
  stroke-linecap: round;
}

.promised { stroke: var(--gold); stroke-opacity: 0.5 }
.forecast { stroke: var(--slime); stroke-opacity: 0.25 }
.forecast.bright { stroke-opacity: 0.85; stroke-width: 5 }

@container (width < 600px) {
  .forecast, .promised { stroke-width: 5 }
}

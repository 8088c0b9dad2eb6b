.clearing { fill: none; stroke: var(--slime); stroke-opacity: 0.14; stroke-width: 1.5 }
.token { fill: transparent; stroke: var(--slime); stroke-width: 2; cursor: grab }
.mark.held .token { cursor: grabbing }

.mark text {
  fill: var(--slime);
  stroke: var(--deep);
  stroke-width: 4;
  stroke-linejoin: round;
  paint-order: stroke;
  font: 600 20px var(--font-sans);
  text-anchor: middle;
  dominant-baseline: central;
  pointer-events: none;
}

@container (width < 600px) {
  .token, .mark text { scale: 1.6 }
}

.planning {
  display: grid;
  grid-template-columns: 1fr auto;
  align-items: center;
  gap: 0.6rem;
}

/* This has room for two lines, so that a new message doesn't shift the controls. */
p { display: grid; align-items: center; min-height: 2lh; margin: 0; color: var(--faint); font-size: 0.78rem }
p.refused { color: #ffc98a }

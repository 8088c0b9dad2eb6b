.shadow { fill: #0007 }
.marble { fill: #c9c4b0 }
.boss { fill: var(--gold); stroke: #6b5524 }
.arrows { fill: #4a3812 }

.flutes {
  fill: none;
  stroke: #686b64;
  stroke-width: 4.5;
  stroke-dasharray: 0 1;
  stroke-linecap: round;
}

.post { cursor: grab; outline: none }
.post.held { cursor: grabbing }

.post circle { fill: transparent; stroke: var(--gold); stroke-width: 2; stroke-opacity: 0 }
.post:is(:hover, :focus-visible, .held) circle { stroke-opacity: 0.9 }

.lure-handle, .mark-handle, .floor-cursor { opacity: 0; outline: none; pointer-events: none }
.lure-handle:focus, .mark-handle:focus, .floor-cursor:focus { opacity: 1 }
.mark-handle circle, .floor-cursor circle, .floor-cursor path { fill: none; stroke: #fffbe8; stroke-width: 3 }
.lure-handle circle { fill: #0006; stroke: #fffbe8; stroke-width: 3 }

.post text,
.lure-handle text,
.floor-cursor text {
  fill: #e9e4d6;
  stroke: var(--deep);
  stroke-width: 5;
  stroke-linejoin: round;
  paint-order: stroke;
  font: italic 19px var(--font-heading);
  text-anchor: middle;
  pointer-events: none;
}

/* A label would hide the body, so it only shows when it's wanted. */
.post text { visibility: hidden }
.post:is(.pointed-at, .held, :focus-visible) text { visibility: visible }

.lure { fill: var(--slime); stroke: #b9f5e455; stroke-width: 16 }

.forecast,
.promised {
  stroke-width: 3.5;
  stroke-linecap: round;
}

.promised { stroke: var(--gold); stroke-opacity: 0.5 }
.forecast { stroke: var(--slime); stroke-opacity: 0.25 }
.forecast.bright { stroke-opacity: 0.85; stroke-width: 5 }

@container (width < 600px) {
  .post text, .lure-handle text, .floor-cursor text { font-size: 32px; translate: 0 10px }
  .forecast, .promised { stroke-width: 5 }
}

g { opacity: 0; outline: none; pointer-events: none; fill: none; stroke: #fffbe8; stroke-width: 3 }
g:focus { opacity: 1 }

text {
  fill: #e9e4d6;
  stroke: var(--deep);
  stroke-width: 5;
  stroke-linejoin: round;
  paint-order: stroke;
  font: italic 19px var(--font-heading);
  text-anchor: middle;
  pointer-events: none;
}

@container (width < 600px) {
  text { font-size: 32px; translate: 0 10px }
}

.shadow { fill: #0007 }
.marble { fill: #c9c4b0 }
.boss { fill: var(--gold); stroke: #6b5524 }
.arrows { fill: #4a3812 }

.flutes {
  fill: none;
  stroke: #686b64;
  stroke-width: 4.5;
  stroke-dasharray: 0 1;
  stroke-linecap: round;
}

.post { cursor: grab; outline: none }
.post.held { cursor: grabbing }

.post circle { fill: transparent; stroke: var(--gold); stroke-width: 2; stroke-opacity: 0 }
.post:is(:hover, :focus-visible, .held) circle { stroke-opacity: 0.9 }

/* A label would hide the body, so it only shows when it's wanted. */
.post :global(text) { visibility: hidden }
.post:is(.pointed-at, .held, :focus-visible) :global(text) { visibility: visible }

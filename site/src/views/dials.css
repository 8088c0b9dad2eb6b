.dials { display: grid; gap: 0.7rem }

small { color: var(--faint); font-size: 0.75rem; font-weight: 400 }

.swing { display: flex; justify-content: space-between; align-items: baseline; margin: 0; font-size: 0.875rem }

fieldset {
  display: grid;
  grid-template-columns: 1fr 1fr;
  gap: 0.5rem;
  margin: 0;
  padding: 0;
  border: 0;
}

legend {
  display: flex;
  justify-content: space-between;
  align-items: baseline;
  width: 100%;
  height: 1.3rem;
  margin-bottom: 0.35rem;
  font-size: 0.875rem;
  font-weight: 500;
}

.kind {
  position: relative;
  display: grid;
  grid-template-columns: 1fr;
  justify-items: center;
  gap: 0.1rem;
  padding: 0.4rem 0;
  border: 1px solid #2b3d47;
  border-radius: var(--radius);
  color: var(--faint);
  font-size: 0.8rem;
}

.kind:hover { border-color: var(--faint) }
.kind:has(:checked) { border-color: var(--gold); background: #dfae5512; color: var(--gold) }
.kind:has(:focus-visible) { outline: 2px solid var(--slime); outline-offset: 2px }

/* Forced colors would make both kinds look alike, so the chosen one is filled, as the pace is. */
@media (forced-colors: active) {
  .kind:has(:checked) {
    forced-color-adjust: none;
    border-color: Highlight;
    outline-color: CanvasText;
    background: Highlight;
    color: HighlightText;
  }
}

.kind input {
  position: absolute;
  inset: 0;
  z-index: 1;
  width: 100%;
  height: 100%;
  margin: 0;
  opacity: 0;
  cursor: pointer;
}

.kind svg {
  width: 7.5rem;
  mask: linear-gradient(90deg, transparent, #000 18% 82%, transparent);
}

.dial {
  display: grid;
  grid-template-columns: auto auto;
  justify-content: space-between;
  align-items: baseline;
  gap: 0.1rem;
  font-size: 0.875rem;
}

.dial small { grid-area: 1 / 2; justify-self: end }
.dial input { grid-column: 1 / -1; width: 100%; accent-color: var(--gold) }

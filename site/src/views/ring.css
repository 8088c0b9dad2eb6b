.picked { stroke: #fffbe8; stroke-width: 1.6; stroke-linejoin: round }
.picked-spots { stroke: var(--gold); stroke-width: 5; stroke-linecap: round }

.reading {
  display: grid;
  grid-template-columns: 1fr auto auto;
  align-items: center;
  gap: 0.2rem;
  padding: 0.3rem 0.3rem 0.6rem 0.75rem;
  border: 1px solid var(--gold);
  border-radius: var(--radius);
  outline: none;
  background: #dfae5512;
}

.reading:empty { position: absolute; border: 0; padding: 0 }

.icon { grid-column: 3 }

h2 { margin: 0; color: var(--gold); font: 500 0.875rem var(--font-sans) }

dl {
  display: grid;
  grid-column: 1 / -1;
  grid-template-columns: auto 1fr;
  gap: 0.1rem 0.75rem;
  margin: 0;
  font-size: 0.8rem;
}

dt { color: var(--faint) }
dd { margin: 0 }

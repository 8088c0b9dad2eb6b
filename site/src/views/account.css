.account { display: grid; gap: 0.4rem }

h2 { margin: 0; font: 500 0.875rem var(--font-sans) }

.picture { --tint: #7497ee }
.animal { --tint: #e2b4cd }
.floor { --tint: var(--gold) }

.shares { display: flex; height: 0.45rem; border-radius: 2px; overflow: hidden }
.shares span { background: var(--tint) }

dl { display: grid; grid-template-columns: repeat(3, 1fr); gap: 0; margin: 0 }
dl div { display: block }
dt { color: var(--faint); font-size: 0.72rem; white-space: nowrap }
dd { margin: 0; color: var(--tint); font: 1.4rem/1.2 var(--font-heading); font-variant-numeric: lining-nums tabular-nums }

.activity { margin: 0; color: var(--faint); font: italic 0.92rem var(--font-heading) }

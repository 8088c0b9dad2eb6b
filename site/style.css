@import "stet/look";

@palette { color: #d9a441; gray: cool }

:root {
  --deep: #050a0f;
  --gold: #dfae55;
  --faint: #9db0b8;
  --slime: #b9f5e4;
  --font-heading: "Iowan Old Style", "Palatino Linotype", Palatino, Georgia, "Liberation Serif", serif;
}

body {
  margin: 0;
  background: var(--deep);
}

main {
  display: grid;
  grid-template-columns: minmax(0, 1fr) 19.5rem;
  height: 100dvh;
  padding: 0;
  background: var(--deep);
}

/* The seabed */

.tank {
  container-type: size;
  display: grid;
  place-items: center;
}

.stage {
  position: relative;
  width: min(100cqw, 100cqh * 1200 / 940);
  aspect-ratio: 1200 / 940;
  overflow: hidden;
  user-select: none;
}

.stage > svg,
.gloom {
  position: absolute;
  inset: 0;
  width: 100%;
  height: 100%;
  will-change: transform;
}

#water { touch-action: none }

.gloom {
  background:
    radial-gradient(ellipse 55% 50% at 42% 34%, #9fe8ff14, transparent),
    radial-gradient(ellipse 75% 75% at 48% 48%, transparent 50%, #02070cb0);
}

/* The panel */

.panel {
  display: grid;
  align-content: safe center;
  gap: 1.15rem;
  padding: 1rem 1.25rem;
  overflow-y: auto;
  color: #e9e4d6;
}

.panel h1 {
  margin: 0 0 0.5rem;
  color: var(--gold);
  font: 1.9rem/1.05 var(--font-heading);
}

.panel header p {
  margin: 0;
  color: var(--faint);
  font-size: 0.82rem;
}

.buttons {
  display: grid;
  grid-template-columns: 1fr 1fr;
  gap: 0.5rem;
}

.buttons .segmented { display: flex; grid-column: 1 / -1; width: 100% }
.buttons .segmented button { flex: 1 }

/* A reading can make the panel taller than a laptop's window, and Pause has to stay at hand. */
@media (min-width: 901px) and (min-height: 560px) {
  .panel { padding-bottom: 0; scroll-padding-bottom: 6.5rem }
  .buttons { position: sticky; bottom: 0; z-index: 2; padding: 0.4rem 0 0.6rem; background: var(--deep) }
}

/* On a tall screen the panel goes underneath, and the seabed stays in view while it scrolls. */
@media (max-width: 600px), (max-width: 900px) and (min-height: 700px) {
  :root {
    --tank-height: min(100vw * 940 / 1200, 60dvh);
    scroll-padding-top: calc(var(--tank-height) + 2.5rem);
  }

  main { display: block; height: auto; min-height: 100dvh }

  .tank {
    position: sticky;
    top: 0;
    z-index: 2;
    height: var(--tank-height);
    background: var(--deep);
  }

  .panel { max-width: 30rem; margin: 0 auto; overflow-y: visible }
  .panel h1 { font-size: 1.55rem }
}

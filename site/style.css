@import "stet/look";

@palette { color: #d9a441 }

:root {
  --deep: #050a0f;
  --gold: #dfae55;
  --slime: #b9f5e4;
  --font-heading: "Iowan Old Style", "Palatino Linotype", Palatino, Georgia, "Liberation Serif", serif;
}

body {
  margin: 0;
  background: var(--deep);
}

main {
  display: grid;
  grid-template-columns: minmax(0, 1fr) 19.5rem;
  height: 100dvh;
  padding: 0;
  background: var(--deep);
}

/* The seabed */

.tank {
  container-type: size;
  display: grid;
  place-items: center;
}

.stage {
  position: relative;
  width: min(100cqw, 100cqh * 1200 / 940);
  aspect-ratio: 1200 / 940;
  overflow: hidden;
  user-select: none;
}

.stage > svg,
.gloom {
  position: absolute;
  inset: 0;
  width: 100%;
  height: 100%;
  will-change: transform;
}

.gloom {
  background:
    radial-gradient(ellipse 55% 50% at 42% 34%, #9fe8ff14, transparent),
    radial-gradient(ellipse 75% 75% at 48% 48%, transparent 50%, #02070cb0);
}

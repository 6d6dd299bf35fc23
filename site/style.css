@import "stet/look";

@palette { color: #e2b04a; gray: warm }

:root {
  --font-heading: "Iowan Old Style", "Palatino Linotype", Palatino, Georgia, "Liberation Serif", serif;
  --gold: #e9bc5c;
  --cream: #f3e8d0;
}

body { background: #150e0c; color: var(--cream) }

.game { max-width: 60rem; margin: auto }

canvas#stage { display: block; width: 100%; aspect-ratio: 3 / 2; border-radius: 14px }

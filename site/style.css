@import "stet/look";

@palette { color: #e2b04a; gray: warm }

:root, .game {
  --font-heading: "Iowan Old Style", "Palatino Linotype", Palatino, Georgia, "Liberation Serif", serif;
  --gold: #e9bc5c;
  --cream: #f3e8d0;
  --faded: #bfae97;
  --night: #150e0c;
  --panel: #231815;
  --line: #43302a;
  --served: #8df0a6;
  --missed: #ff9d8c;
  --snip: #ff8fe0;
}

html, body, .game { background: var(--night); color: var(--cream) }

/* The picture is 3 by 2, so this width lets the whole game fit the window's height. */
.game {
  max-width: max(60rem, (100dvh - 9rem) * 1.5 + 23rem);
  min-height: 100dvh;
  margin: auto;
  padding: clamp(0.5rem, 3vh, 2rem) 1.25rem 1rem;
}

.game > header { display: flex; flex-wrap: wrap; align-items: center; gap: 0.4rem 1rem; margin-bottom: 0.75rem }
h1 { flex: 1; margin: 0; color: var(--gold); font-size: 1.7rem; font-style: italic; white-space: nowrap }
.tools { display: flex }

main { display: grid; grid-template-columns: minmax(0, 1fr) 19.5rem; gap: 1rem; align-items: start }

/* The table stays in sight while a long panel is scrolled. */
main > div { position: sticky; top: 0.25rem }
.stage { position: relative }

canvas#stage {
  display: block;
  width: 100%;
  aspect-ratio: 3 / 2;
  border-radius: 14px;
  cursor: grab;
  touch-action: none;
  user-select: none;
}

canvas#stage.cutting { cursor: crosshair }
canvas#stage.held { cursor: grabbing }

aside {
  display: flex;
  flex-direction: column;
  align-self: stretch;
  gap: 0.9rem;
  padding: 1.1rem;
  border: 1px solid var(--line);
  border-radius: 14px;
  background: var(--panel);
}

h2, h3 { font-family: var(--font-heading) }
aside h2 { font-size: 1.6rem }
aside hgroup p { color: var(--faded) }

@media (max-width: 38rem), (max-width: 60rem) and (orientation: portrait) {
  .game { padding: 0.5rem }
  main { grid-template-columns: minmax(0, 1fr); gap: 0.5rem }
  main > div { position: static }
  h1 { font-size: 1.35rem }
  aside { gap: 0.6rem; padding: 0.8rem }
}

/* A phone on its side has room for the whole picture only if that narrows. A swipe on it is a yank,
   so it must never fill the screen. With a touch screen, the header takes nearly 6rem. */
@media (max-height: 32rem) and (orientation: landscape) {
  .game { --widest-picture: calc((100dvh - 6rem) * 1.5); padding: 0.25rem 0.5rem }
  .game > header { row-gap: 0; margin-bottom: 0.4rem }
  main > div { justify-self: center; width: min(100%, var(--widest-picture)) }
  h1, aside h2 { font-size: 1.35rem }
  aside { gap: 0.6rem; padding: 0.8rem }
}

/* From 568 pixels wide, the panel fits beside it. */
@media (min-width: 35.5rem) and (max-height: 32rem) {
  main { grid-template-columns: minmax(0, var(--widest-picture)) minmax(17rem, 1fr); gap: 0.5rem }
  main > div { position: sticky }
}

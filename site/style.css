@import "stet/look";

@palette { color: #e2b04a; gray: warm }

:root, .game {
  --font-heading: "Iowan Old Style", "Palatino Linotype", Palatino, Georgia, "Liberation Serif", serif;
  --gold: #e9bc5c;
  --cream: #f3e8d0;
  --faded: #bfae97;
  --night: #150e0c;
  --panel: #231815;
  --line: #43302a;
  --served: #8df0a6;
  --missed: #ff9d8c;
  --snip: #ff8fe0;
}

html, body, .game { background: var(--night); color: var(--cream) }

/* There are five layouts, and each screen gets exactly one. In pixels:

   Layout          Screens                                Panel    Sliders   Table buttons
   Phone           any that none of the others takes      below    last      two rows
   Tablet          upright, 609 to 960 wide               below    first     one row
   Small sideways  on its side, up to 567 by 512          below    last      two rows
   Sideways        from 568 wide, up to 512 high          beside   last      one row
   Wide            any other from 609 wide and 513 high   beside   first     one row

   The plain rules are the phone's. Each of the others is one block at the end of this file, and no
   screen matches two blocks. */

/* The picture is 3 by 2, so this width lets the whole game fit the window's height. */
.game {
  max-width: max(60rem, (100dvh - 9rem) * 1.5 + 23rem);
  min-height: 100dvh;
  margin: auto;
  padding: 0.5rem;

  /* These are for tables.css and controls.css. The sliders come last so that the buttons are in
     sight with the table. */
  --table-columns: 10;
  --surprise-columns: 2;
  --sliders-order: 1;
  --space-above-buttons: 0;

  /* A phone on its side has room for the whole picture only if that narrows. A swipe on it is a
     yank, so it must never fill the screen. With a touch screen, the header takes nearly 6rem. */
  --sideways-picture: calc((100dvh - 6rem) * 1.5);
}

.game > header { display: flex; flex-wrap: wrap; align-items: center; gap: 0.4rem 1rem; margin-bottom: 0.75rem }
h1 { flex: 1; margin: 0; color: var(--gold); font-size: 1.35rem; font-style: italic; white-space: nowrap }
.tools { display: flex }

main { display: grid; grid-template-columns: minmax(0, 1fr); gap: 0.5rem; align-items: start }
.stage { position: relative }

canvas#stage {
  display: block;
  width: 100%;
  aspect-ratio: 3 / 2;
  border-radius: 14px;
  cursor: grab;
  touch-action: none;
  user-select: none;
}

canvas#stage.cutting { cursor: crosshair }
canvas#stage.held { cursor: grabbing }

aside {
  display: flex;
  flex-direction: column;
  align-self: stretch;
  gap: 0.6rem;
  padding: 0.8rem;
  border: 1px solid var(--line);
  border-radius: 14px;
  background: var(--panel);
}

h2, h3 { font-family: var(--font-heading) }
aside h2 { font-size: 1.6rem }
aside hgroup p { color: var(--faded) }

/* Tablet */
@media (38rem < width <= 60rem) and (orientation: portrait) {
  .game {
    --table-columns: 19;
    --surprise-columns: 1;
    --sliders-order: 0;
    --space-above-buttons: 0.3rem;
  }
}

/* Small sideways */
@media (width < 35.5rem) and (height <= 32rem) and (orientation: landscape) {
  .game { padding: 0.25rem 0.5rem }
  .game > header { row-gap: 0; margin-bottom: 0.4rem }
  main > div { justify-self: center; width: min(100%, var(--sideways-picture)) }
  aside h2 { font-size: 1.35rem }
}

/* Sideways. As in the wide layout, the table stays in sight while a long panel is scrolled. */
@media (width >= 35.5rem) and (height <= 32rem) {
  .game { --table-columns: 19; --surprise-columns: 1; padding: 0.25rem 0.5rem }
  .game > header { row-gap: 0; margin-bottom: 0.4rem }
  main { grid-template-columns: minmax(0, var(--sideways-picture)) minmax(17rem, 1fr) }
  main > div { position: sticky; top: 0.25rem; justify-self: center; width: min(100%, var(--sideways-picture)) }
  aside h2 { font-size: 1.35rem }
}

/* Wide */
@media (width > 60rem) and (height > 32rem), (width > 38rem) and (height > 32rem) and (orientation: landscape) {
  .game {
    --table-columns: 19;
    --surprise-columns: 1;
    --sliders-order: 0;
    --space-above-buttons: 0.3rem;
    padding: clamp(0.5rem, 3vh, 2rem) 1.25rem 1rem;
  }

  h1 { font-size: 1.7rem }
  main { grid-template-columns: minmax(0, 1fr) 19.5rem; gap: 1rem }
  main > div { position: sticky; top: 0.25rem }
  aside { gap: 0.9rem; padding: 1.1rem }
}

/* The buttons narrow to fit beside the title. */
nav { display: grid; flex: 100; grid-template-columns: repeat(19, minmax(0, 2.7rem)); justify-content: end; gap: 0.25rem }

nav button {
  display: grid;
  place-items: center;
  place-content: center;
  gap: 0.1rem;
  height: 2.7rem;
  border: 1px solid var(--line);
  border-radius: 10px;
  background: var(--panel);
  font: 700 1.05rem/1.1 var(--font-heading);
}

nav button:hover { border-color: var(--faded) }
nav button[aria-current="true"] { border-color: var(--gold); background: #47321a; color: var(--gold) }
nav .stars { font-size: 0.62rem }

.stars { color: #66504a; white-space: nowrap }
.earned { color: var(--gold) }

@media (max-width: 70rem) {
  nav { flex-basis: 100%; grid-template-columns: repeat(19, minmax(0, 1fr)); order: 1 }
  nav button { height: 2.4rem }
}

@media (max-width: 38rem) {
  nav { grid-template-columns: repeat(10, minmax(0, 1fr)); gap: 0.15rem }
  nav button:last-child { grid-column: span 2 }
}

/* A phone on its side has no height for a second row. */
@media (min-width: 35.5rem) and (max-height: 32rem) and (max-width: 38rem) {
  nav { grid-template-columns: repeat(19, minmax(0, 1fr)) }
  nav button:last-child { grid-column: auto }
}

/* The layouts in style.css say how many columns there are. */
nav {
  display: grid;
  flex: 100 100%;
  order: 1;
  grid-template-columns: repeat(var(--table-columns), minmax(0, 1fr));
  justify-content: end;
  gap: 0.25rem;
}

nav button {
  display: grid;
  place-items: center;
  place-content: center;
  gap: 0.1rem;
  height: 2.4rem;
  border: 1px solid var(--line);
  border-radius: 10px;
  background: var(--panel);
  font: 700 1.05rem/1.1 var(--font-heading);
}

nav button:last-child { grid-column: span var(--surprise-columns) }
nav button:hover { border-color: var(--faded) }
nav button[aria-current="true"] { border-color: var(--gold); background: #47321a; color: var(--gold) }
nav .stars { font-size: 0.62rem }

.stars { color: #66504a; white-space: nowrap }
.earned { color: var(--gold) }

/* In any layout, the buttons are closer together on a narrow screen. */
@media (width <= 38rem) {
  nav { gap: 0.15rem }
}

/* On a broad one, they move up beside the title, and narrow to fit there. */
@media (width > 70rem) {
  nav { flex-basis: 0%; order: 0; grid-template-columns: repeat(var(--table-columns), minmax(0, 2.7rem)) }
  nav button { height: 2.7rem }
}

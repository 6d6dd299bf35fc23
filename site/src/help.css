.help { --background: var(--panel); --card: var(--panel); --popover: var(--panel); width: 40rem; max-width: calc(100vw - 1rem); border-color: var(--line); background: var(--panel); color: var(--cream) }

header { display: flex; align-items: center; justify-content: space-between }
h2 { color: var(--gold); font-size: 1.6rem }
h3 { margin-top: 1.25rem; font-size: 1.2rem }
li { margin-block: 0.35rem }

.yanks { padding-top: 0.8rem; border-top: 1px solid var(--line) }
h3 { margin: 0; font-size: 1.1rem }

.yanks :global(tr) { --row-background: var(--panel); font-variant-numeric: tabular-nums }
.yanks :global(tr:has([aria-current])) { --row-background: var(--line) }
.yanks :global(th) { background: var(--panel) }

/* The panel is narrow, so the cells are close, and the pull takes whatever room is left. */
.yanks :global(th), .yanks :global(td) { min-width: 0; padding: 0.3rem 0.22rem; font-size: 0.82rem }

.row-link { font-weight: 400; text-align: start }
@media (hover: hover) { .row-link:enabled:hover { color: var(--gold) } }
.row-link[aria-current] { color: var(--gold); font-weight: 700 }
small { display: block; color: var(--faded); font-size: 0.75rem; font-weight: 400 }
small b { color: var(--snip); font-weight: 400; white-space: nowrap }
.forget { padding-inline: 0.45rem }

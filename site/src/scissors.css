#scissors { min-height: 2.9rem; line-height: 1.15; text-align: start }
#scissors small { display: block; color: inherit; font-weight: 400 }
#scissors[aria-pressed="true"] { background: var(--snip); color: var(--night) }

.snips { min-width: 0; margin: -0.4rem 0; padding: 0; border: 0; font-size: 0.85rem }
.snips, ul { display: block }
.prompt, li { display: flex; align-items: center; justify-content: space-between; gap: 0.5rem }

p { margin: 0; color: var(--faded) }
p.spent { color: var(--snip) }

ul { margin: 0; padding: 0; list-style: none }
li { margin: 0.25rem 0 0 }
.snip { flex: 1; align-self: stretch; border-radius: 6px; text-align: start }
.snip b { color: var(--snip); font-variant-numeric: tabular-nums }

/* The layouts in style.css say whether the sliders come first or last. */
.controls, fieldset { display: grid; gap: 0.8rem }
fieldset { order: var(--sliders-order); margin: 0; padding: 0; border: 0 }

.dial { display: grid; grid-template-columns: auto minmax(0, 1fr) auto; align-items: center; gap: 0.15rem 0.5rem }
.dial p { display: flex; margin: 0; grid-column: 1 / -1; justify-content: space-between }
.dial input { display: block; width: 100%; accent-color: var(--gold) }
.reading { color: var(--gold); font-variant-numeric: tabular-nums }

.buttons { display: flex; gap: 0.5rem; margin-top: var(--space-above-buttons) }
#go { flex: 1; min-height: 2.9rem; font: 700 1.25rem var(--font-heading) }

.replay { display: flex; align-items: center; gap: 0.8rem; margin: 0.3rem 0.5rem 0; color: var(--faded) }
.replay.hidden { visibility: hidden }
input { flex: 1; min-width: 0; accent-color: var(--gold) }
.moment { font-weight: 500; font-variant-numeric: tabular-nums }

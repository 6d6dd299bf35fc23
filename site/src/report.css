.report { padding-top: 0.8rem; border-top: 1px solid var(--line) }

.tally, .had { color: var(--faded); font-size: 0.82rem }
.tally:has(+ .had) { margin-bottom: 0 }
.had { margin-top: 0 }
.advice { font: italic 1.1rem/1.3 var(--font-heading) }

.remarks { margin: 0.5rem 0 0; padding: 0; list-style: none; font-size: 0.85rem }
li { display: flex; align-items: center; gap: 0.4rem; margin: 0; color: var(--missed) }
li.served { color: var(--served) }
li span { flex: 1; color: var(--cream) }
li b { font-weight: 500 }

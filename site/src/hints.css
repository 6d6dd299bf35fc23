.hints {
  display: flex;
  flex-wrap: wrap;
  align-items: center;
  justify-content: space-between;
  gap: 0.25rem 0.5rem;
  min-height: 1.9rem;
  margin-block: -0.3rem;
  color: var(--faded);
  font-size: 0.85rem;
}

p { margin: 0 }
.whisper { width: 100% }
.whisper b { color: var(--gold) }

.picker { width: min(62rem, 100vw - 1.5rem); max-width: none }
section { display: grid; gap: 0.3rem }
.shelf { display: grid; grid-template-columns: repeat(auto-fill, minmax(min(10.5rem, 45%), 1fr)); gap: 0.3rem }

.level-card {
  display: grid;
  grid-template-rows: auto 1fr auto;
  gap: 0.25rem;
  padding: 0.35rem;
  border: 2px solid transparent;
  border-radius: 16px;
  color: inherit;
  font-size: 0.85rem;
  text-decoration: none;
}

.level-card:hover { background: var(--muted) }
.level-card[aria-current] { border-color: var(--brass) }
.record { display: flex; align-items: center; justify-content: space-between }

.caption { fill: var(--chalk); font: 16px ui-monospace, monospace; text-anchor: middle; pointer-events: none }

.program {
  max-height: 13rem;
  overflow: auto;
  border: 1px solid var(--border);
  border-radius: 12px;
  background: var(--card);
}

@media (max-width: 30rem) {
  .caption:not(.long) { font-size: 22px }
}

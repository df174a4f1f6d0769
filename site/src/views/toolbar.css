.toolbar { display: flex; flex-wrap: wrap; gap: 6px; align-items: center }
.toolbar > :global(button:not(.ghost)) { border: 1px solid var(--line); background: var(--sheet) }

@media (max-width: 760px) {
  .toolbar { flex: 1 0 100%; justify-content: space-between; gap: 2px }
  .toolbar > :global(button) { gap: 3px; padding-inline: 6px; font-size: 0.85rem }
}

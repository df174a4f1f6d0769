.toolbar { display: flex; flex-wrap: wrap; gap: 6px; align-items: center }
.toolbar > :global(button:not(.ghost)) { border: 1px solid var(--line); background: var(--sheet) }

.findings { min-height: 15rem; outline: none; scroll-margin: 12px }

.demotions {
  display: grid;
  grid-template-columns: fit-content(30%) auto 1fr;
  margin: 0 -6px;
  padding: 0;
  list-style: none;
}

.demotions li, .demotion {
  display: grid;
  grid-column: 1 / -1;
  grid-template-columns: subgrid;
  margin: 0;
}

.demotions li + li { border-top: 1px solid var(--well) }

.demotion {
  gap: 2px 22px;
  align-items: center;
  padding: 3px 6px;
  border-radius: 6px;
  font-size: 0.86rem;
  text-align: left;
}

.demotion:hover { background: var(--paper) }

.mover { display: flex; gap: 7px; align-items: center; font-weight: 600; overflow-wrap: anywhere }
.mover :global(svg) { flex: none; color: var(--muted-foreground) }
.freed { color: var(--muted-foreground); font-variant-numeric: tabular-nums }
.freed b { color: var(--foreground); font-weight: 600 }
.gainers { display: flex; flex-wrap: wrap; gap: 3px 6px; align-items: center }

.gainer {
  overflow-wrap: anywhere;
  padding: 0 8px;
  border-radius: 10px;
  background: color-mix(in srgb, var(--gain) 11%, transparent);
}

.idle {
  grid-column: 1 / -1;
  margin: 0;
  padding: 3px 6px;
  color: var(--muted-foreground);
  font-size: 0.86rem;
}

.idle b { color: var(--foreground); font-weight: 600 }
.idle button { font-size: inherit; text-align: left; white-space: normal; overflow-wrap: anywhere }

@media (max-width: 760px) {
  .demotions { grid-template-columns: 1fr auto }
  .demotion, .idle { padding-block: 7px }
  .gainers { grid-column: 1 / -1 }
}

.steps { margin: 0; padding-left: 1.4em; line-height: 1.9 }
.steps button { font-size: inherit }

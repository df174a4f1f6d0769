.board { display: grid; grid-template-columns: repeat(4, minmax(0, 1fr)); gap: 10px }

.priority {
  display: flex;
  flex-direction: column;
  padding: 10px 8px 8px;
  border-radius: 14px;
  background: var(--well);
}

header {
  display: grid;
  grid-template-columns: auto 1fr;
  column-gap: 8px;
  align-items: center;
  padding: 0 4px 8px;
}

header .rank { grid-row: span 2 }
h2 { margin: 0; font-size: 1.05rem; line-height: 1.2 }

.total {
  margin: 0;
  color: var(--muted-foreground);
  font-size: 0.78rem;
  font-variant-numeric: tabular-nums;
}

.cards { flex: 1; min-height: 5rem }

.cards :global(.sortable-row) {
  gap: 0;
  padding: 7px 10px;
  border-color: var(--line);
  background: var(--sheet);
}

.cards :global(.sortable-row:not(.lifted)) { position: relative }
.cards :global(.sortable-handle) { position: absolute; top: 2px; right: 0 }

.user { display: grid; flex: 1; gap: 4px; min-width: 0 }
.cards :global(.sortable-row:has(.subject)) { box-shadow: 0 0 0 2.5px var(--highlight) }
.cards :global(.sortable-row:has(.below)) { outline: 2px dashed var(--loss); outline-offset: -2px }
.user p { margin: 0 }
.user :global(.minimum) { font-size: 0.78rem }

h3 {
  display: flex;
  gap: 6px;
  align-items: center;
  margin: 0 22px 0 0;
  font: 600 0.92rem/1.25 var(--font-sans);
}

h3 :global(svg) { flex: none; color: var(--muted-foreground) }

.name {
  flex: 0 1 auto;
  width: auto;
  min-width: 0;
  padding: 0;
  font: inherit;
  text-align: left;
  white-space: normal;
  cursor: inherit;
  overflow-wrap: anywhere;
}

.figures {
  display: flex;
  flex-wrap: wrap;
  justify-content: space-between;
  align-items: baseline;
  gap: 0 4px;
  color: var(--muted-foreground);
  font-size: 0.78rem;
  font-variant-numeric: tabular-nums;
}

.figures b { color: var(--foreground); font-size: 1.05rem }

.limit {
  display: grid;
  grid-template-columns: auto 1fr auto;
  column-gap: 4px;
  align-items: center;
  color: var(--tone);
  font-size: 0.78rem;
  line-height: 1.3;
}

.limit strong { font-weight: 600 }
.detail { grid-column: 1 / -1; color: var(--muted-foreground); overflow-wrap: anywhere }
.detail span:not(:only-child) { display: block; padding-left: 0.7em; text-indent: -0.7em }

.served-minimums {
  margin-top: 8px;
  padding: 6px 4px 0;
  border-top: 1px solid var(--line);
  color: var(--muted-foreground);
  font-size: 0.78rem;
}

.served-minimums h3 { margin: 0 0 2px; font-size: inherit }
.served-minimums ul { margin: 0; padding: 0; list-style: none }
.served-minimums li { display: flex; flex-wrap: wrap; gap: 0 4px; align-items: center; margin: 0 }

.served-minimums button {
  flex: 0 1 auto;
  min-width: 0;
  font-size: inherit;
  text-align: left;
  white-space: normal;
  overflow-wrap: anywhere;
}

.served { margin-left: auto; font-variant-numeric: tabular-nums }

/* A long column scrolls by itself, so that the findings stay in reach. */
@media screen and (min-width: 761px) {
  .cards {
    max-height: max(31rem, 60vh);
    margin: -3px;
    padding: 3px;
    overflow-y: auto;
    scrollbar-width: thin;
  }

  .served-minimums ul { max-height: 9rem; overflow-y: auto; scrollbar-width: thin }
}

@media (max-width: 760px) {
  .board { grid-template-columns: repeat(2, minmax(0, 1fr)); gap: 6px }
  .priority { padding: 8px 4px 4px }
  .cards :global(.sortable-row) { padding-inline: 8px }
  .figures, .limit, .user :global(.minimum) { font-size: 0.74rem }
}

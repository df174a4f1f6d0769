/* The users' ten columns are set closer, so that the last ones are in view beside the map. In a
   narrower table the rows are cards, whose labels need the padding. */
@container (width > 48rem) {
  .users :global(td) { padding-inline: 4px; font-size: 0.82rem }
  .users :global(th) { padding-inline: 4px; font-size: 0.75rem }
  .users :global(:is(th, td):nth-last-child(4)) { padding-left: 14px }

  /* The table would give its spare room to the last column, whatever width ledger.stet asks for. */
  .users :global(th:nth-last-child(4)) { width: auto }
  .users :global(th:last-child) { width: 70px }
}

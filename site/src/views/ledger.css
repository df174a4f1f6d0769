/* The users' ten columns are set closer, so that the last ones are in view beside the map. In a
   narrower table the rows are cards, whose labels need the padding. */
@container (width > 48rem) {
  .users :global(td) { padding-inline: 4px; font-size: 0.82rem }
  .users :global(th) { padding-inline: 4px; font-size: 0.75rem }
  .users :global(:is(th, td):nth-last-child(4)) { padding-left: 14px }
}

.map { padding: 8px 10px 10px 6px; overflow: auto; scrollbar-width: thin }

.legend {
  position: sticky;
  left: 0;
  margin: 8px 0 0 10px;
  color: var(--muted-foreground);
  font-size: 0.76rem;
  line-height: 1.35;
}

/* A deep network is squeezed sideways, so that its deepest label still has 190px. */
.drawing { position: relative; --fitted: min(var(--spread), 100% - var(--margin) - 190px) }

ul { position: relative; margin: 0; padding: 0; list-style: none }
li { display: flex; margin: 0; padding-left: calc(var(--margin) + var(--fitted) * var(--across)) }

.stop {
  display: flex;
  flex: 1;
  gap: 8px;
  align-items: center;
  min-width: 0;
  margin-left: -15px;
  padding: 0 4px 0 0;
  border-radius: 15px;
  font-size: 0.86rem;
  text-align: left;
}

.stop:hover .name { text-decoration: underline }

.node {
  display: grid;
  flex: none;
  place-items: center;
  border-radius: 50%;
  background: var(--sheet);
}

.words { display: grid; flex: 1; min-width: 0; line-height: 1.25 }
.words > * { overflow: hidden; text-overflow: ellipsis; white-space: nowrap }

.words small {
  color: var(--muted-foreground);
  font-size: 0.74rem;
  font-variant-numeric: tabular-nums;
}

.channel .name { font: italic 600 0.98rem/1.2 var(--font-heading) }
.channel .node { width: 14px; height: 14px; margin: 8px; border: 3px solid var(--water) }

.channel.full .node {
  border-color: var(--tone);
  background: var(--tone);
  box-shadow: 0 0 0 3px var(--sheet);
}

.flag {
  flex: none;
  padding: 1px 7px;
  border-radius: 9px;
  background: var(--tone);
  color: var(--sheet);
  font-size: 0.72rem;
  font-weight: 700;
}

.user .node {
  width: 24px;
  height: 24px;
  margin: 0 -1px 0 3px;
  border: 1.5px solid var(--tone);
  color: var(--tone);
  font-size: 12px;
}

.user.below .node { border: 0; border-radius: 6px; background: var(--loss); font-size: 15px }
.below .node :global(.below-icon) { color: var(--sheet) }
.below .name { color: var(--loss); font-weight: 700 }
.subject .node { box-shadow: 0 0 0 3px var(--highlight) }
.subject .name { font-weight: 700 }
.stop:has(:global(.change)) .share { display: none }

.share {
  color: var(--tone);
  font-size: 0.8rem;
  font-weight: 600;
  font-variant-numeric: tabular-nums;
}

.user .rank { font-size: 0.68rem }

@media screen and (min-width: 1181px) {
  .map { position: sticky; top: 12px; max-height: calc(100vh - 24px) }
}

.supply {
  display: grid;
  grid-template-columns: var(--side) minmax(0, 1fr) auto;
  gap: 12px 14px;
  align-items: center;
  padding: 10px 16px;
}

.controls {
  display: grid;
  grid-template-columns: 1fr 8rem;
  gap: 2px 10px;
  align-items: center;
  padding-right: 32px;
}

.controls label { font: 600 1.05rem var(--font-heading) }
.controls input[type="range"] { grid-column: span 2; width: 100%; margin: 0 }
#accepted { grid-column: span 2; text-align: right }
.controls:not(:has(#supply:invalid)) #accepted { display: none }
#supply { min-width: 0; font-weight: 700; text-align: right }

.units { display: grid; gap: 3px; justify-items: center; padding-left: 10px }
.units > span { color: var(--muted-foreground); font-size: 0.82rem }

.balance { display: flex; flex-wrap: wrap; justify-content: space-between; column-gap: 14px }
.balance .bar { flex: 0 0 100% }
.bar { display: flex; height: 26px; overflow: hidden; border-radius: 6px; background: var(--well) }

.part {
  display: grid;
  flex: 0 0 0;
  place-items: center;
  min-width: 0;
  overflow: hidden;
  background: var(--column);
  color: var(--on-column);
  font-size: 0.78rem;
  font-weight: 700;
}

.delivered { background: var(--water) }
.lost { background: repeating-linear-gradient(135deg, var(--lost) 0 3px, var(--dry) 3px 5px) }
.unused { background: var(--dry) }

.sum, .below-count {
  margin: 7px 0 0;
  color: var(--muted-foreground);
  font-size: 0.88rem;
  font-variant-numeric: tabular-nums;
  word-spacing: 0.05em;
}

.sum span { white-space: nowrap }
.sum b { color: var(--foreground) }

.below-count { display: flex; gap: 5px; align-items: center }
.below-count.below { color: var(--loss); font-weight: 700 }

.swatch {
  display: inline-block;
  width: 0.75em;
  height: 0.75em;
  margin: 0 0.35em 0 0.15em;
  border-radius: 2px;
}

@media (max-width: 1180px) {
  .supply { grid-template-columns: minmax(0, 1fr) }
  .controls { padding: 0 }
  .units { display: flex; gap: 10px; align-items: center; padding: 0 }
}

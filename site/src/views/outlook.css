.strips {
  display: grid;
  grid-template-columns: fit-content(28%) minmax(0, 1fr) 2.6rem;
  gap: 4px 10px;
  align-items: center;
  font-size: 0.86rem;
}

.outlook h3 {
  display: flex;
  flex-wrap: wrap;
  grid-column: 1 / -1;
  gap: 0 6px;
  align-items: center;
  margin: 10px 0 1px;
  font-weight: 400;
}

h3 b { color: var(--foreground); font-size: 0.9rem }
.name { overflow-wrap: anywhere }

.share {
  color: var(--tone);
  font-weight: 600;
  font-variant-numeric: tabular-nums;
  text-align: right;
}

.strip { position: relative; height: 28px }

.strip svg {
  display: block;
  width: 100%;
  height: 100%;
  border-radius: 4px;
  background: var(--dry);
  fill: var(--water);
}

.strip::after {
  content: "";
  position: absolute;
  inset: -2px auto -2px var(--now);
  width: 3px;
  translate: -50%;
  background: var(--highlight);
}

.minimum-line {
  position: absolute;
  inset-inline: 0;
  border-top: 2px dashed var(--foreground);
  translate: 0 50%;
}

.least { font-size: 0.88rem; overflow-wrap: anywhere }
.least p { margin: 0 }
.least ul { margin: 2px 0 0; padding: 0; list-style: none }
.least li { display: flex; gap: 6px; align-items: center; margin: 0 }

.axis {
  position: relative;
  grid-column: 2;
  height: 1.3rem;
  color: var(--muted-foreground);
  font-size: 0.76rem;
}

.axis span { position: absolute; top: 2px; translate: -50% }

.axis-title {
  grid-column: 2;
  margin: 0;
  color: var(--muted-foreground);
  font-size: 0.8rem;
  text-align: center;
}

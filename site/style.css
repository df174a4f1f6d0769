@import "stet/look";

@palette { color: #0b6fa4; gray: warm }

:root {
  --radius: 10px;
  --font-heading: "Iowan Old Style", "Palatino Linotype", Georgia, "Liberation Serif", serif;

  --paper: light-dark(#f6f2e8, #14181b);
  --sheet: light-dark(#fffefb, #1e2429);
  --well: light-dark(#ece6d7, #191e22);
  --line: light-dark(#ddd5c2, #323b42);
  --water: light-dark(#1b87c2, #4cb0e8);
  --dry: light-dark(#e6dcc3, #3a3a34);
  --lost: light-dark(#c29a55, #b8934f);
  --highlight: light-dark(#f5b800, #ffd452);
  --gain: light-dark(#12713f, #6fd89b);
  --loss: light-dark(#b3271c, #ff9a8f);
}

html, body { background: var(--paper) }

/* Each kind of limit has one color, on the cards, the map and the charts. */
.tone-served { --tone: light-dark(#12689a, #7cc6f0) }
.tone-river { --tone: light-dark(#8f6200, #edc25a) }
.tone-channel { --tone: light-dark(#bb3f12, #ff9a6b) }
.tone-priority { --tone: light-dark(#7343b5, #c5a5f5) }

/* The columns' water gets paler as their priority falls. */
.column-1 { --column: light-dark(#0b3c5d, #b5e2fa); --on-column: light-dark(#fff, #08222f) }
.column-2 { --column: light-dark(#12689a, #74c1ec); --on-column: light-dark(#fff, #08222f) }
.column-3 { --column: light-dark(#55aad8, #3b93c6); --on-column: #08222f }
.column-4 { --column: light-dark(#a5d5ee, #25607f); --on-column: light-dark(#08222f, #fff) }

.rank {
  display: inline-grid;
  flex: none;
  place-items: center;
  width: 1.7em;
  height: 1.7em;
  border-radius: 50%;
  background: var(--column);
  color: var(--on-column);
  font-weight: 700;
  line-height: 1;
}

.gauge { height: 6px; overflow: hidden; border-radius: 3px; background: var(--dry) }
.gauge > div { height: 100%; background: var(--water); transition: width 0.3s }

@media (prefers-reduced-motion: reduce) {
  .gauge > div { transition: none }
}

.sheet { border: 1px solid var(--line); border-radius: 14px; background: var(--sheet) }

.panel { padding: 12px 16px 14px }

.panel > header {
  display: flex;
  flex-wrap: wrap;
  gap: 2px 8px;
  align-items: center;
  min-height: 30px;
  margin-bottom: 6px;
}

h2 { font-family: var(--font-heading) }
.panel h2 { flex: 1 1 8rem; margin: 0; font-size: 1.15rem; overflow-wrap: anywhere }
.panel h2:has(+ .hint) { flex-basis: auto }
.panel .hint { margin: 0; color: var(--muted-foreground); font-size: 0.82rem }

.panel h3 {
  margin: 0 0 5px;
  color: var(--muted-foreground);
  font: 600 0.8rem var(--font-sans);
  letter-spacing: 0;
}

.amount {
  color: var(--gain);
  font-weight: 700;
  font-variant-numeric: tabular-nums;
  white-space: nowrap;
}

.amount.down { color: var(--loss) }
.amount.level { color: var(--muted-foreground) }

.amount.change {
  margin-left: auto;
  padding: 0 6px;
  border-radius: 9px;
  background: color-mix(in srgb, currentColor 14%, transparent);
  font-size: 0.78rem;
}

.panel tr { --row-background: var(--sheet) }
.panel th { background: var(--sheet) }
.panel td { overflow-wrap: anywhere }

.toasts { overflow-wrap: anywhere }

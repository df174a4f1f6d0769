.effect {
  overflow-wrap: anywhere;
  display: grid;
  grid-template-columns: repeat(auto-fit, minmax(min(17rem, 100%), 1fr));
  gap: 12px 32px;
}

ul { margin: 0; padding: 0; list-style: none; font-size: 0.88rem }
.no-effect { margin: 0; overflow-wrap: anywhere }

.crossing { display: flex; gap: 6px; margin: 0 0 8px; font-size: 0.88rem; overflow-wrap: anywhere }
.crossing :global(svg) { flex: none; margin-top: 0.2em }
.fallen { color: var(--loss) }
.risen { color: var(--gain) }

.transfers { display: grid; grid-template-columns: fit-content(45%) 1fr auto; gap: 3px 10px }

.transfers li {
  display: grid;
  grid-column: span 3;
  grid-template-columns: subgrid;
  align-items: center;
  margin: 0;
}

.transfers li > :global(.amount) { text-align: right }

/* A gain grows to the right of the middle line, and a loss to the left. */
.track {
  position: relative;
  height: 18px;
  background: linear-gradient(var(--line), var(--line)) center / 1px 100% no-repeat;
}

.track > span {
  position: absolute;
  inset: 3px auto 3px 50%;
  min-width: 2px;
  border-radius: 0 3px 3px 0;
  background: var(--gain);
}

.down .track > span { inset: 3px 50% 3px auto; border-radius: 3px 0 0 3px; background: var(--loss) }
.aside, .aside > :global(.amount) { color: var(--muted-foreground) }
.aside .track > span { background: var(--lost) }

.bystanders li { margin: 0 0 5px; color: var(--muted-foreground); line-height: 1.35 }
.bystanders b { color: var(--foreground); font-weight: 600 }

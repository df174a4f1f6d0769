.below-icon { display: inline-flex; flex: none; color: var(--loss) }

.minimum {
  display: flex;
  gap: 4px;
  margin: 0;
  color: var(--muted-foreground);
  line-height: 1.3;
}

.minimum :global(svg) { flex: none; margin-top: 0.15em }
.minimum b { color: var(--foreground); font-weight: 600 }
.minimum b, .unbroken { white-space: nowrap }
.minimum.below, .minimum.below b { color: var(--loss) }

.parts { display: grid; grid-template-columns: minmax(0, 1fr) minmax(0, 2.3fr); gap: 14px 24px }
.why { font-size: 0.88rem; overflow-wrap: anywhere }
.why p { margin: 0 0 10px; line-height: 1.4 }

.why .verdict {
  display: flex;
  gap: 6px;
  align-items: center;
  margin-bottom: 3px;
  color: var(--tone);
  font-size: 0.95rem;
  font-weight: 700;
}

.why .owed { margin-bottom: 3px; font-weight: 600 }
.owed span { display: block }
.why :global(.minimum) { margin-bottom: 10px }
.no-help { font-weight: 600 }
.more { color: var(--muted-foreground) }

.helpers { margin: 0; padding: 0; list-style: none }
.helpers li { display: flex; justify-content: space-between; gap: 10px; margin: 0 0 2px }
.helpers button { flex: 0 1 auto; font-size: inherit; text-align: left; white-space: normal }

.what-if { padding-left: 24px; border-left: 1px solid var(--line) }

.choice {
  display: flex;
  flex-wrap: wrap;
  gap: 8px 10px;
  align-items: center;
  margin-bottom: 12px;
  font-size: 0.95rem;
  font-weight: 600;
}

.choice .primary { margin-left: auto }

@media (max-width: 760px) {
  .parts { grid-template-columns: minmax(0, 1fr) }
  .what-if { padding: 14px 0 0; border-top: 1px solid var(--line); border-left: 0 }
}

.page {
  --side: clamp(350px, 30vw, 400px);
  max-width: 1640px;
  margin: 0 auto;
  padding: 12px 20px 32px;
}

.masthead {
  display: flex;
  flex-wrap: wrap;
  gap: 8px 12px;
  align-items: center;
  margin-bottom: 12px;
}

.mark {
  display: grid;
  flex: none;
  place-items: center;
  width: 40px;
  height: 40px;
  border-radius: 12px;
  background: #0b3c5d;
  color: #b5e2fa;
  font-size: 20px;
}

hgroup { flex: 1 1 16rem; min-width: 0; overflow-wrap: anywhere }
h1 { margin: 0; font-size: 1.45rem; line-height: 1.15 }
hgroup p { margin: 0; color: var(--muted-foreground); font-size: 0.88rem }

main { display: grid; grid-template-columns: minmax(0, 1fr); gap: 14px }

.alert { flex-wrap: wrap }

.workspace {
  display: grid;
  grid-template-columns: var(--side) minmax(0, 1fr);
  gap: 14px;
  align-items: start;
}

.desk { order: 1 }
.desk :global([role="tablist"]) { margin: -6px 0 10px; border-color: var(--line) }
.pane { display: grid; grid-template-columns: minmax(0, 1fr); gap: 12px; margin: 0; padding: 0 }

@media (max-width: 1180px) {
  .workspace { grid-template-columns: minmax(0, 1fr) }
  .desk { order: 0 }
}

@media (max-width: 760px) {
  .page { padding: 10px 10px 24px }
  .mark { display: none }
  h1 { font-size: 1.1rem }
}

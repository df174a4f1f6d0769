h2 { margin: 0 }

.pair {
  display: grid;
  grid-template-columns: repeat(auto-fit, minmax(10rem, 1fr));
  gap: 14px;
  align-items: start;
}

.pair label { min-width: 0 }
.pair :is(input, select) { width: 100% }
.remove { margin-right: auto }
input:user-invalid + small { color: var(--destructive) }

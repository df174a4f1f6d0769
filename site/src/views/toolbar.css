.toolbar { display: flex; flex-wrap: wrap; gap: 6px; align-items: center }

.toolbar { display: flex; flex-wrap: wrap; align-items: center; gap: 4px; }

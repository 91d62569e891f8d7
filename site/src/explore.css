.horizons div { display: grid; grid-template-columns: 6em 1fr; align-items: center; min-height: 28px; }
.horizons dt { color: var(--muted-foreground); }
.horizons dd { display: flex; flex-wrap: wrap; gap: 3px; margin: 0; }
.past { --tone: var(--past); }
.future { --tone: var(--future); }

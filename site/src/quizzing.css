.banner { display: flex; flex-wrap: wrap; align-items: center; justify-content: space-between; gap: 0 12px; }
.banner p { margin: 0; font-size: 0.85rem; }
.untempted { flex-basis: 100%; margin: 0; }

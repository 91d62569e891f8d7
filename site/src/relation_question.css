.choices { display: grid; grid-template-columns: repeat(3, 1fr); gap: 10px; }

.choices button {
  position: relative;
  display: grid;
  justify-items: center;
  gap: 2px;
  height: auto;
  padding: 12px 4px;
  border: 1.5px solid var(--lane);
  border-radius: 12px;
  background: var(--card);
  box-shadow: 0 2px 0 var(--grid);
  transition: border-color 0.15s, background 0.15s;
}

.choices button:hover { border-color: var(--asked); background: color-mix(in oklab, var(--asked) 7%, var(--card)); }
.choices b { font: 600 1.25rem var(--font-heading); }
.choices small { color: var(--muted-foreground); font-size: 0.85rem; }
.choices kbd { position: absolute; top: 8px; left: 8px; }

@media (max-width: 640px) {
  .choices { gap: 6px; }
  .choices b { font-size: 1.05rem; }
}

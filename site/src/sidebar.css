section { display: grid; align-content: start; gap: 8px; }
h2 { margin: 0; color: var(--muted-foreground); font: 700 0.72rem var(--font-sans); letter-spacing: 0.08em; text-transform: uppercase; }
p { margin: 0; }
.small-print { justify-self: start; font-size: 0.82rem; }
.segmented { display: flex; width: 100%; }
.segmented button { flex: 1; }

.habit {
  --tone: var(--muted-foreground);
  display: grid;
  grid-template-columns: 48px 1fr;
  gap: 1px 10px;
  padding: 10px;
  border: 1px solid var(--border);
  border-radius: 12px;
  background: var(--card);
  font-size: 0.82rem;
  transition: border-color 0.3s;
}

.catching { --tone: var(--wrong); border-color: var(--wrong); }
.fading { --tone: light-dark(#946200, var(--past)); }
.clear { --tone: var(--right); }

.habit h3 { margin: 0; font: 600 0.98rem / 1.25 var(--font-heading); }
.standing { color: var(--tone); font-weight: 600; }
.tally, .advice { grid-column: 1 / -1; margin-top: 4px; }
.tally { display: flex; align-items: center; justify-content: space-between; color: var(--muted-foreground); }

/* A slip differs in shape as well as color. */
.pips { display: flex; gap: 5px; }
.pips i { width: 10px; height: 10px; border-radius: 50%; background: var(--right); }
.pips .slip { border-radius: 1px; background: var(--wrong); rotate: 45deg; scale: 0.85; }

.glyph { grid-row: span 2; width: 48px; height: 40px; fill: none; stroke: var(--ink); stroke-width: 1.6; stroke-linecap: round; }
.lanes { stroke: var(--lane); }
.misread { stroke: var(--wrong); stroke-dasharray: 1.5 3; }
.dots { stroke: var(--asked); stroke-width: 8; }

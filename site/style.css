@import "stet/look";

@palette { color: #4338ca; gray: warm }

:root {
  --font-heading: "Iowan Old Style", "Palatino Linotype", Palatino, Georgia, "Liberation Serif", serif;
  --font-mono: ui-monospace, "SF Mono", Menlo, Consolas, "DejaVu Sans Mono", monospace;
  --font-size: 15px;
  --radius: 10px;

  --desk: light-dark(#f4f0e7, #100f0d);
  --sheet: light-dark(#fbf9f4, #22201c);
  --grid: light-dark(#e6e0d2, #35312a);
  --lane: light-dark(#c5bdab, #5c554a);
  --ink: light-dark(#26232e, #efebe3);
  --asked: light-dark(#4338ca, #a9b1ff);
  --on-asked: light-dark(#fff, #15132b);
  --right: light-dark(#0b7f50, #4ade9b);
  --wrong: light-dark(#c92a3c, #ff8590);
  --past: light-dark(#e39a00, #f2b93b);
  --future: light-dark(#1e94d8, #5cc0f7);
}

html, body { background: var(--desk); }

.page {
  display: grid;
  grid-template-columns: minmax(0, 1fr) 262px;
  align-items: start;
  gap: 16px 20px;
  max-width: 1320px;
  margin: 0 auto;
  padding: 20px 24px 32px;
}

.page > aside { display: grid; gap: 20px; }

.masthead { grid-column: 1 / -1; display: flex; flex-wrap: wrap; align-items: end; justify-content: space-between; gap: 8px 24px; }
.masthead h1 { margin: 0; font: 700 1.9rem / 1.15 var(--font-heading); letter-spacing: -0.01em; }
.masthead h1 em { color: var(--asked); font-weight: 400; }
.masthead p { margin-top: 2px; color: var(--muted-foreground); }

.sheet {
  display: grid;
  grid-template-columns: minmax(0, 1fr);
  align-content: start;
  gap: 14px;
  min-width: 0;
  padding: 20px;
  border: 1px solid var(--border);
  border-radius: 16px;
  background: var(--card);
  box-shadow: 0 8px 24px -16px rgb(40 30 10 / 0.3);
}

/* Each screen has a prompt, then a diagram, and then notes on it. */
.prompt { display: flex; flex-wrap: wrap; align-items: center; justify-content: space-between; gap: 8px 16px; }
.prompt h2 { margin: 0; font: 600 1.5rem / 38px var(--font-heading); }
.notes { display: grid; grid-template-columns: repeat(auto-fit, minmax(min(300px, 100%), 1fr)); gap: 12px 24px; }
.note { display: grid; grid-template-columns: minmax(0, 1fr); align-content: start; gap: 8px; margin: 0; }
.note p { margin: 0; }
.fact { font-weight: 600; }
.hint { margin: 0; text-wrap: balance; color: var(--muted-foreground); text-align: center; }
p.note { gap: 2px; }
.sheet > .alert { margin: 0; }

.primer p { margin-block: 8px; }
dialog.primer { width: min(660px, 100% - 16px); max-width: none; }
.primer h2 { outline: none; font: 600 1.5rem var(--font-heading); }

@media (min-width: 761px) {
  .primer .shortcuts { display: block; columns: 2; gap: 32px; font-size: 0.85rem; }
}

@media (max-width: 1020px) {
  .page { grid-template-columns: minmax(0, 1fr); }
  .page > aside { grid-template-columns: repeat(auto-fit, minmax(260px, 1fr)); padding-inline: 6px; }
}

@media (max-width: 640px) {
  .prompt h2 { font-size: 1.2rem; line-height: 30px; }
  .page { gap: 12px; padding: 12px 6px 24px; }
  .masthead { padding-inline: 6px; }
  .masthead h1 { font-size: 1.45rem; }
  .masthead p { font-size: 0.85rem; }
  .sheet { padding: 12px 8px; }
}

@media (prefers-reduced-motion: reduce) {
  * { animation: none !important; }
}

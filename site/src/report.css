.summary { display: flex; flex-wrap: wrap; align-items: center; gap: 12px 24px; }
.score { margin: 0; color: var(--muted-foreground); font: 1.2rem var(--font-heading); }
.score b { color: var(--asked); font-size: 3.6rem; line-height: 1; }
.finding { flex: 1 1 240px; }
.finding h2 { margin: 0; outline: none; font: 600 1.5rem var(--font-heading); }
.finding p { margin: 2px 0 0; }

.divider { margin: 0; padding-top: 14px; border-top: 1px solid var(--border); font: 600 1.2rem var(--font-heading); }

.twins { display: grid; grid-template-columns: repeat(2, minmax(0, 1fr)); gap: 6px 14px; }
.twins h4 { margin: 0; font: 600 1em / 1.4 var(--font-sans); }
.twins > p { justify-self: end; margin: 0; color: var(--muted-foreground); line-height: 1.4; }
figure { margin: 0; }

figcaption { display: flex; align-items: center; gap: 6px; margin-top: 4px; font-size: 0.85rem; }
figcaption > :global(svg) { color: var(--wrong); }
figcaption.right > :global(svg) { color: var(--right); }

@media (max-width: 760px) {
  .twins { grid-template-columns: minmax(0, 1fr); }
  .twins > p { justify-self: start; }
}

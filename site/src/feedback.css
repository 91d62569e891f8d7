.lesson { display: grid; gap: 4px; margin: 0; padding: 0 0 0 12px; border: 0; border-left: 3px solid var(--tone); }
.lesson h3 { margin: 0; color: var(--tone); font: 600 1.1rem var(--font-heading); }
.redraw { --tone: var(--asked); }
.good { --tone: var(--right); }
.bad { --tone: var(--wrong); }

.editor { display: grid; grid-template-columns: minmax(0, 1fr) minmax(0, 15em); align-items: start; gap: 12px 20px; max-width: none; }
textarea { min-height: 8lh; max-height: 14lh; font-family: var(--font-mono); font-variant-ligatures: none; }
code { white-space: nowrap; font-variant-ligatures: none; }
.guide { display: grid; grid-template-columns: minmax(0, 1fr); gap: 12px; margin-top: 26px; }
.guide p { margin: 0; overflow-wrap: anywhere; }

@media (max-width: 640px) {
  .editor { grid-template-columns: minmax(0, 1fr); }
  .guide { margin-top: 0; }
}

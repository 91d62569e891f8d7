h2:focus { outline: none; }

.outcome {
  --tone: var(--wrong);
  display: flex;
  flex-wrap: wrap;
  align-items: center;
  justify-content: space-between;
  gap: 8px;
  min-height: 56px;
  padding: 8px 8px 8px 14px;
  border-radius: 12px;
  background: color-mix(in oklab, var(--tone) 9%, var(--card));
}

.outcome.right { --tone: var(--right); }
.outcome p { display: flex; align-items: center; gap: 8px; margin: 0; }
.outcome b { flex: none; color: var(--tone); font-size: 1.1rem; }
.outcome p > :global(svg) { flex: none; width: 22px; height: 22px; color: var(--tone); }
.outcome .row { margin-left: auto; }

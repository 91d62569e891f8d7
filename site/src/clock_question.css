.clock-form { display: flex; flex-flow: row wrap; align-items: center; justify-content: center; gap: 12px 20px; max-width: none; }
.clock-form button { align-self: end; height: 44px; margin-bottom: 8px; padding-inline: 24px; }

/* The two sides of this box are the vector's brackets. */
.vector { position: relative; display: flex; gap: 8px; padding: 4px 16px 8px; }
.vector::before, .vector::after { content: ""; position: absolute; inset-block: 0; width: 10px; border: 2px solid var(--ink); }
.vector::before { left: 0; border-right: 0; }
.vector::after { right: 0; border-left: 0; }
.vector label { justify-items: center; gap: 0; color: var(--muted-foreground); font: italic 600 1rem var(--font-heading); }
.vector input { width: 56px; height: 44px; padding: 0; font: 700 1.3rem var(--font-mono); text-align: center; }

.hint.danger { color: var(--wrong); }
.hint:empty { position: absolute; }

.reason { display: flex; align-items: center; gap: 10px; min-height: 28px; }

.count {
  flex: none;
  padding: 2px 8px;
  border-radius: 6px;
  background: color-mix(in oklab, var(--right) 12%, var(--card));
  color: var(--right);
  font: 700 0.85rem var(--font-mono);
}

.missed .count { background: color-mix(in oklab, var(--wrong) 10%, var(--card)); color: var(--ink); }
.count em { color: var(--wrong); font: 600 0.8rem var(--font-sans); }

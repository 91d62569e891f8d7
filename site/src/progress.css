.progress { display: flex; gap: 4px; }

button {
  display: block;
  flex: 1;
  height: 24px;
  min-height: 0;
  padding: 0;
  border-radius: 6px;
  background: color-mix(in oklab, var(--tone, var(--lane)) 16%, var(--card));
  color: var(--tone, var(--muted-foreground));
  font-size: 0.75rem;
  font-weight: 700;
  text-align: center;
  white-space: nowrap;
  transition: background 0.3s;
}

.right { --tone: var(--right); }
.wrong { --tone: var(--wrong); }
.right::after { content: " ✓"; }
.wrong::after { content: " ✕"; }
.waiting { --tone: var(--asked); }
button:disabled { opacity: 0.75; }
[aria-current="step"] { background: var(--tone); color: var(--card); }

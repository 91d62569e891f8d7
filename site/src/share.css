.shared { display: grid; grid-template-columns: minmax(0, 1fr); gap: 6px; margin-bottom: 16px; }
h3 { margin: 0; font-size: 1rem; }
code { padding: 8px; word-break: break-all; font-size: 0.8rem; user-select: all; }

.help { width: min(38rem, 94vw); background: var(--panel); }
.meanings { display: grid; grid-template-columns: auto 1fr; gap: 4px 16px; margin: 0; }
.meanings dt { display: flex; gap: 6px; align-items: center; font-weight: 600; }
.meanings dd { margin: 0; }

ul { display: grid; gap: 8px; margin: 0; padding: 0; list-style: none; }
li { display: flex; gap: 10px; align-items: center; margin: 0; }
.met { color: var(--onward); }

h3 { margin-inline-end: auto; font: 600 1rem var(--font-sans); }
h3 small { margin-inline-start: 8px; color: var(--faded); font-weight: 400; }

.chips { display: grid; grid-auto-columns: minmax(0, 1fr); grid-auto-flow: column; gap: 4px; }
.chips :global(li) { flex-direction: column-reverse; gap: 0; padding: 0; border: 0; background: none; }
.ball-chip { --bead-size: 34px; flex-direction: column; width: 100%; }

.materials { display: grid; grid-template-columns: repeat(4, minmax(0, 1fr)); gap: 4px; --bead-size: 26px; }

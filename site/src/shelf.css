.tiles { display: grid; grid-template-columns: repeat(auto-fill, minmax(10rem, 1fr)); gap: 4px; }
.tiles .choice { justify-content: space-between; padding: 6px 8px; font-size: 0.8rem; white-space: nowrap; }
.beads { display: flex; --bead-size: 16px; }
.beads :global(.bead) { margin-inline: -2px; }
.lesson { min-height: 3em; color: var(--faded); }

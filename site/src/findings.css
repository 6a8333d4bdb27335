.findings { display: grid; grid-template-columns: repeat(auto-fit, minmax(min(20rem, 100%), 1fr)); gap: 16px 28px; align-items: start; }
.findings > div { display: grid; grid-template-columns: minmax(0, 1fr); gap: 6px; }
h3 { font: 600 1rem var(--font-sans); }
ul { margin: 0 0 6px; padding: 0; list-style: none; }
li { margin: 2px 0; }

.paired { font-variant-numeric: tabular-nums; }
.paired :global(:is(div, table, tr, th, td)) { border-color: var(--hairline); background: none; }
.paired :global(:is(th, td)) { height: auto; padding: 4px; }
#changes :global(td:last-child) { font-weight: 700; }

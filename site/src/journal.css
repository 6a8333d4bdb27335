.entries { max-height: 13rem; margin: 0; padding: 0; overflow-y: auto; list-style: none; scrollbar-width: thin; }
.entries li { margin: 0; }
.entries .choice { gap: 0; width: 100%; padding-inline: 0; }
.entries .choice[aria-pressed="false"]:not(:hover) { border-color: transparent; }
.ordinal { width: var(--chart-margin); color: var(--faded); text-align: center; }

/* Each mark lies under its contact in the chart. */
.marks { display: flex; flex: 1; justify-content: center; }
.marks :global(.mark) { flex: 0 0 calc(100% / var(--lanes)); }

.figures { font-variant-numeric: tabular-nums; }
.figures :global(:is(div, table, tr, th, td)) { border-color: var(--hairline); background: none; }
.figures :global(:is(th, td)) { height: auto; padding-block: 6px; }
.figures :global(tbody tr:last-of-type) { color: var(--onward); font-weight: 600; }

@media (max-width: 40rem) {
  .figures :global(:is(th, td)) { padding-inline: 3px; font-size: 0.68rem; }
}

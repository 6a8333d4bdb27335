.cards { display: grid; grid-template-columns: repeat(auto-fill, minmax(min(22rem, 100%), 1fr)); gap: 10px; margin: 0; padding: 0; list-style: none; }

.result { display: grid; grid-template: auto auto auto 1fr / minmax(0, 1fr); gap: 6px; margin: 0; padding: 10px; border: 1px solid var(--hairline); border-radius: 8px; }
.result.baseline { border-color: var(--onward); }
.result header { display: flex; gap: 6px; align-items: center; }
.result h3 { margin-inline-end: auto; font-size: 1.15rem; }
.result :global(.legend) { column-gap: 12px; font-size: 0.75rem; }

.balls { display: grid; grid-template-columns: repeat(8, minmax(0, 1fr)); margin: 0; padding: 0; list-style: none; }
.balls li { display: grid; justify-items: center; margin: 0; color: var(--faded); font-size: 0.7rem; line-height: 1.2; text-align: center; }

.sheets { display: grid; grid-template-columns: 1.3fr 1fr 1fr; gap: 0.5rem 1rem; --code-min-height: var(--code-max-height); --code-max-height: min(21rem, 36dvh); }
.sheet { display: grid; grid-row: span 4; grid-template: subgrid / minmax(0, 1fr); min-width: 0; padding: 0; border: 0; text-align: start; }
.sheet header { display: flex; align-items: center; justify-content: space-between; }
h3, .sheet p { margin: 0; }
h3 { font-size: 1rem; }
[role="status"] { min-height: 2.6rem; font-size: 0.85rem; overflow-wrap: anywhere; }
footer { display: flex; flex-wrap: wrap; gap: 0.5rem; align-items: end; }
footer label { width: 18rem; margin-right: auto; }

@media (max-width: 760px) {
  .sheets { grid-template-columns: minmax(0, 1fr); --code-max-height: 11rem; }
}

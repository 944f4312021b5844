.chains { display: flex; flex-direction: column; gap: 0.6rem; min-height: 0; }
header { display: flex; flex-wrap: wrap; gap: 0.5rem; align-items: center; justify-content: space-between; }
h2 { margin: 0; font-size: 1rem; }
.chain-table { min-height: 0; font-size: 0.85rem; }
@media (min-width: 641px) {
  .chain-table :global(:is(td, th)) { height: auto; padding: 0.3rem 0.5rem; }
  .chain-table :global(th) { font-size: 0.76rem; }
}
@media (max-width: 360px) {
  .segmented button { padding-inline: 0.4rem; }
}
.chain-name { display: flex; gap: 0.5rem; align-items: center; }
.over { position: relative; margin-right: 0.3rem; padding: 0 0.3rem; font-size: 0.72rem; pointer-events: none; }
.over + span { display: inline-block; }
.more {
  display: flex; gap: 0.4rem; align-items: center; justify-content: center; margin: -0.6rem 0 0; padding: 0.15rem;
  border-radius: 0 0 0.5rem 0.5rem; background: var(--muted); font-size: 0.8rem; font-weight: 600;
}

/* The first column sorts by a number, but what it shows is a name. */
.chain-table :global(th:first-child) { text-align: start; }
.chain-table :global(th:first-child button) { flex-direction: row; }

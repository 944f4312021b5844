.scoreboard { display: grid; grid-template-columns: repeat(4, minmax(0, 1fr)); gap: 0; margin: 0; }
.scoreboard > div { padding: 0 0.9rem; border-left: 1px solid var(--border); }
.scoreboard > div:first-child { padding-left: 0; border-left: 0; }
dt, dd { margin: 0; font-size: 0.8rem; font-weight: 400; }
dt, dd:not([class]) { color: var(--muted-foreground); }
dd { display: flex; flex-wrap: wrap; gap: 0.3rem; align-items: center; min-height: 1.75rem; }
.figure + dd { line-height: 0.875rem; overflow-wrap: anywhere; }
#worst .figure + dd { align-items: safe center; height: 2rem; margin-block: -0.125rem; overflow-y: auto; }

/* A figure's characters are at most 0.56em wide on average. */
.scoreboard { --figure-size: 1.7rem; --figure-room: calc(25cqi - 1.8rem); }
.figure {
  height: calc(1.3 * var(--figure-size)); font-size: min(var(--figure-size), var(--figure-room) / var(--length, 1) / 0.56);
  font-weight: 650; line-height: 1.3; letter-spacing: -0.02em; font-variant-numeric: tabular-nums; white-space: nowrap;
}
.average-line { min-height: 0; padding-top: 0.15rem; line-height: 0.95rem; }

.standing { margin: -0.3rem 0 -0.7rem; padding-top: 0.1rem; border-top: 1px solid var(--border); }
.standing p { align-content: safe center; height: 2.5lh; margin: 0; overflow-y: auto; font-size: 0.87rem; font-weight: 600; line-height: 1.1; }

@container (max-width: 860px) {
  .scoreboard { --figure-size: 1.3rem; --figure-room: calc(25cqi - 0.7rem); }
  .scoreboard > div { display: grid; grid-row: span 4; grid-template-rows: subgrid; align-items: start; padding: 0 0 0 0.6rem; }
  dt, dd, .badge { font-size: 0.72rem; }
  .badge { padding-block: 0; line-height: 0.875rem; }
  .figure + dd { row-gap: 0; }
}

@container (max-width: 540px) {
  .scoreboard { grid-template-columns: repeat(2, minmax(0, 1fr)); --figure-room: calc(50cqi - 0.7rem); }
  .scoreboard > div:nth-child(n + 3) dt { padding-top: 0.4rem; }
  .scoreboard > div:nth-child(3) { padding-left: 0; border-left: 0; }
}

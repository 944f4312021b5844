.scoreboard { display: grid; grid-template-columns: repeat(3, 1fr); gap: 0; margin: 0; }
.scoreboard > div { padding: 0 1.1rem; border-left: 1px solid var(--border); }
.scoreboard > div:first-child { padding-left: 0; border-left: 0; }
dt, dd { margin: 0; font-size: 0.8rem; font-weight: 400; }
dt, dd:not([class]) { color: var(--muted-foreground); }
dd { display: flex; flex-wrap: wrap; gap: 0.3rem; align-items: center; min-height: 1.75rem; }
#waiting dd:last-child { line-height: 0.875rem; }
.figure { font-size: 1.7rem; font-weight: 650; line-height: 1.3; letter-spacing: -0.02em; font-variant-numeric: tabular-nums; }

@container (max-width: 620px) {
  .scoreboard > div { display: grid; grid-row: span 3; grid-template-rows: subgrid; align-items: start; padding: 0 0.5rem; }
  dt, dd { font-size: 0.72rem; }
  .figure { font-size: 1.05rem; }
}

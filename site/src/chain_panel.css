header {
  position: sticky; top: -0.9rem; z-index: 1; display: flex; gap: 0.4rem; align-items: center;
  margin: -0.6rem 0 -0.4rem; padding: 0.5rem 0 0.4rem; background: var(--card);
}
h2 { display: flex; flex: 1; gap: 0.55rem; align-items: center; margin: 0; font-size: 1.05rem; }
p { margin: 0; text-wrap: pretty; overflow-wrap: anywhere; }
.summary { white-space: pre-line; }
.warning-box { padding: 0.5rem 0.7rem; border-radius: 0.5rem; background: color-mix(in srgb, var(--bad) 11%, transparent); }
.average-line { font-size: 0.87rem; }
.over { font-size: 0.87rem; font-weight: 600; }

ol { margin: 0; padding: 0; list-style: none; counter-reset: step; font-size: 0.87rem; }
li {
  display: grid; grid-template-columns: 1.4rem minmax(0, 1fr) 15rem; gap: 0.2rem 0.6rem; align-items: center;
  margin: 0; padding: 0.3rem 0; border-top: 1px solid var(--border); overflow-wrap: anywhere;
}
li::before {
  display: grid; place-items: center; height: 1.4rem; border-radius: 1rem; background: var(--muted);
  content: counter(step); counter-increment: step; font-size: 0.75rem; font-weight: 650;
}
li.stranded .sentence { color: var(--bad); font-weight: 600; }
.ending { padding-left: 2rem; color: var(--muted-foreground); font-size: 0.87rem; }

.waits > div, .columns-key { display: grid; grid-template-columns: 1fr 5.2rem 3.6rem; align-items: center; font-size: 0.78rem; text-align: end; }
.columns-key { width: 15rem; margin: 0 0 -0.45rem auto; color: var(--muted-foreground); white-space: nowrap; }
.old-plan { color: var(--old); }
.new-plan { color: var(--new); }
.bar { min-width: 2px; height: 6px; border-radius: 3px; background: currentColor; }
.bar.endless { background: repeating-linear-gradient(90deg, currentColor 0 5px, transparent 5px 9px); mask: linear-gradient(90deg, #000 55%, transparent); }
.stranded .new-plan { color: var(--bad); font-weight: 600; }

footer { display: flex; flex-wrap: wrap; gap: 0.4rem 0.9rem; align-items: center; min-height: 2.2rem; margin-top: auto; flex: none; font-size: 0.87rem; }
footer > input { flex: 1 1 12rem; width: auto; }

@media (max-width: 640px) {
  li { grid-template-columns: 1.4rem minmax(0, 1fr); }
  .waits { grid-column: 2; }
  h2 { font-size: 0.9rem; }
}

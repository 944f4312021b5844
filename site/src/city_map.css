/* The map is a city at night in both themes, where thin routes stand out best. */
.map {
  --night: #0b1222;
  --faint: #66748f;
  position: relative; display: flex; flex: 1; flex-direction: column; min-height: 0; margin: 0; overflow: hidden;
  border-radius: 0.9rem; background: var(--night); color: #c9d3e6;
}
.frame { flex: 1 1 auto; min-height: 0; aspect-ratio: 1000 / 830; }
.frame svg { display: block; width: 100%; height: 100%; overflow: visible; user-select: none; }

/* The buttons share a strip along the top, so that they cover nobody. */
.frame svg { box-sizing: border-box; padding-top: 2.7rem; }
.frame :global(.zoomable-buttons) { inset: 0.7rem 0.9rem auto auto; }

.block { fill: #151f36; }

.old_plan { color: var(--old); }
.new_plan { color: var(--new); }
.both { color: var(--faint); }
.route {
  fill: none; stroke: currentColor; stroke-width: 2.8; stroke-linecap: round; stroke-dasharray: 0.1 6.5; opacity: 0.9;
  transition: stroke-width 0.35s, stroke-dasharray 0.35s, opacity 0.35s;
}
.route.driven { stroke-width: 4; stroke-dasharray: 6.6 0; opacity: 1; }
.route.both { stroke-width: 2.5; }

.pin { --ink: #f3f6fc; }
.unchanged .pin { --ink: var(--faint); }
.pin.stranded { --ink: #ff5470; }
.body { fill: var(--ink); stroke: var(--night); stroke-width: 3; paint-order: stroke; transition: fill 0.35s; }
.detail { fill: var(--night); }
:is(.idle, .unserved) .body { fill: var(--night); stroke: var(--ink); stroke-width: 2.6; }
:is(.idle, .unserved) .detail { fill: var(--ink); }
.stranded .body { stroke: #ff547066; stroke-width: 14; }

.chain { cursor: pointer; }
.halo { fill: none; stroke: #fff; stroke-width: 20; stroke-linecap: round; opacity: 0; transition: opacity 0.2s; }
.chain:is(:hover, .selected) .halo { opacity: 0.1; }
.chain, .unchanged { transition: opacity 0.3s; }
.dimmed > g { opacity: 0.22; }
.dimmed > .chain:hover { opacity: 0.7; }
.name { fill: #fff; stroke: var(--night); stroke-width: 4; stroke-linejoin: round; paint-order: stroke; font-size: 15px; font-weight: 600; text-anchor: middle; }

/* The selected chain's routes flow from car to rider. */
@media (prefers-reduced-motion: no-preference) {
  .selected .route.driven { stroke-dasharray: 22 7; animation: flow 0.9s linear infinite; }
}
@keyframes flow { to { stroke-dashoffset: -29; } }

.tag rect { fill: var(--night); stroke: var(--old); stroke-width: 1.5; transition: fill 0.35s; }
.tag text { fill: var(--old); font-size: 14px; font-weight: 700; text-anchor: middle; }
.accepted .tag rect { fill: var(--new); stroke: var(--new); }
.accepted .tag text { fill: var(--night); }

.backing rect { fill: #151f36; stroke: #26334f; stroke-width: 1.5; transition: stroke 0.2s; }
.chain:hover .backing rect { stroke: var(--faint); }
.chain.selected .backing rect { stroke: #fff; }
.title { fill: currentColor; font-size: 1.08em; font-weight: 600; }
.caption { fill: #c9d3e6; text-anchor: middle; }

.modes { position: absolute; top: 0.7rem; left: 0.9rem; background: #26334f; }
.modes button { color: #e6ecf8; }
.modes [aria-pressed="true"] { background: #f3f6fc; color: var(--night); }
.frame :global(.zoomable-buttons button) { background: #26334f; }

figcaption {
  display: flex; flex-wrap: wrap; gap: 0.2rem 1rem; justify-content: center; margin: 0; padding: 0.55rem 0.8rem;
  color: inherit; font-size: 0.78rem;
}
figcaption span { display: flex; gap: 0.35rem; align-items: center; }
figcaption svg { width: 1.25rem; height: 1.25rem; overflow: visible; }
figcaption i { width: 1.2rem; border-top: 3px solid; }
figcaption .dotted { border-top-style: dotted; }

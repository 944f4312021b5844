<style>
  body { max-width: 58rem; margin: 2.5rem auto; padding: 0 1rem; color: #151c2c; font: 15px/1.5 system-ui, sans-serif; }
  h1 { margin-bottom: 0; }
  h2 { margin-top: 2.5rem; }
  h3 { margin: 0; }
  h3 small { padding: 0.1rem 0.5rem; border-radius: 1rem; background: #eceff5; font-size: 0.75rem; white-space: nowrap; }
  dl { display: flex; flex-wrap: wrap; gap: 1rem 3rem; }
  dd { margin: 0; font-size: 1.7rem; font-weight: 650; }
  dd small { font-size: 1rem; font-weight: 400; overflow-wrap: anywhere; }
  .average span { font-weight: 650; white-space: nowrap; }
  .good { color: #0b7a4b; }
  .bad { color: #c8233c; }
  .old { margin-right: 0.6rem; color: #a85a06; }
  .new { color: #1d5fe0; }
  .warning { padding: 0.6rem 0.9rem; border-radius: 0.5rem; background: #fbe7ea; overflow-wrap: anywhere; }
  article { display: flex; flex-wrap: wrap; gap: 1.5rem; padding: 1.2rem 0; border-top: 1px solid #dde2ec; break-inside: avoid; }
  article > div { flex: 1 1 20rem; overflow-wrap: anywhere; }
  blockquote { margin: 0; padding-left: 0.8rem; border-left: 3px solid #1d5fe0; font-style: italic; }
  figure { flex: 0 1 23rem; margin: 0; font-size: 0.8rem; text-align: center; }
  svg { border-radius: 0.7rem; background: #f2f5fa; }
  path { fill: none; stroke: #1d5fe0; stroke-width: 3.5; }
  path.old_plan { stroke: #d9820f; stroke-width: 2.5; stroke-dasharray: 5 4; }
  rect { fill: #151c2c; stroke: #151c2c; stroke-width: 2; }
  rect.idle { fill: #fff; }
  rect.stranded { fill: #c8233c; stroke: #c8233c55; stroke-width: 12; }
  text { stroke: #f2f5fa; stroke-width: 4; paint-order: stroke; font-size: 15px; text-anchor: middle; }
  table { width: 100%; border-collapse: collapse; }
  th, td { padding: 0.3rem 0.5rem; border-bottom: 1px solid #dde2ec; text-align: left; }
  td.name { overflow-wrap: anywhere; }
  @media (max-width: 480px) { th, td { padding-inline: 0.25rem; font-size: 0.8rem; } }
</style>

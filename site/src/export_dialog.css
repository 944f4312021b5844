.export { width: min(38rem, 100vw - 1.5rem); max-width: none; }
.alert { overflow-wrap: anywhere; }
h3 { font-size: 0.95rem; }
.examples { max-height: 45dvh; overflow-y: auto; font-size: 0.9rem; }
label { display: flex; flex-wrap: wrap; gap: 0 0.6rem; align-items: center; padding: 0.3rem 0.2rem; border-top: 1px solid var(--border); }
label small { margin-left: auto; color: var(--muted-foreground); }
footer { display: flex; flex-wrap: wrap; gap: 0.5rem; justify-content: end; }

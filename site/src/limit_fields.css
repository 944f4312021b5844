.limits { display: grid; grid-template-columns: repeat(2, minmax(0, 1fr)) minmax(7rem, 1fr); gap: 0.6rem; }
label { gap: 0.15rem; color: var(--muted-foreground); font-size: 0.72rem; font-weight: 400; white-space: nowrap; }
.input { color: var(--foreground); font-size: var(--font-size); }
p { margin: 0; font-size: 0.72rem; line-height: 0.875rem; }
p:not(:empty) { margin-top: 0.25rem; }

h2 { margin: 0; font-size: 1.05rem; }
p { margin: 0; color: var(--muted-foreground); }
.old-plan { color: var(--old); }
.new-plan { color: var(--new); }
ul { display: grid; grid-template-columns: repeat(auto-fill, minmax(15rem, 1fr)); gap: 0.5rem; margin: 0; padding: 0; list-style: none; }
li { margin: 0; }
button {
  display: flex; gap: 0.6rem; align-items: center; justify-content: start; width: 100%; height: 100%; padding: 0.45rem 0.6rem;
  border: 1px solid var(--border); border-radius: 0.6rem; font-size: 0.9rem; text-align: start;
}
button:hover { background: var(--muted); }
small { display: block; color: var(--muted-foreground); font-size: 0.78rem; }

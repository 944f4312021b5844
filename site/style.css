@import "stet/look";

@palette { color: #2563eb; gray: cool }

/* Amber always means the old plan, and blue the new. */
:root {
  --font-size: 15px;
  --old: light-dark(#a85a06, #f5b04c);
  --new: light-dark(#1d5fe0, #6cb8ff);
  --good: light-dark(#0b7a4b, #4fd69c);
  --bad: light-dark(#c8233c, #ff8291);
}

.app { --margin: 1.4rem; display: flex; flex-direction: column; min-height: 100dvh; }
.app > main { display: grid; flex: 1; grid-template-columns: minmax(0, 1fr); gap: 1.4rem; padding: 1rem var(--margin) 1.2rem; }
.side > .panel { order: -1; }
.stage, .side { display: flex; flex-direction: column; gap: 0.8rem; min-width: 0; min-height: 0; }

.stage { container-type: inline-size; }

.top-bar { display: flex; flex-wrap: wrap; gap: 0.6rem; align-items: center; padding: 0.65rem var(--margin); border-bottom: 1px solid var(--border); }
.top-bar h1 { display: flex; gap: 0.6rem; align-items: center; margin: 0 0.4rem 0 0; font-size: 1.15rem; letter-spacing: -0.01em; }
.top-bar h1 img { width: 1.9rem; }
.top-bar > .row { --gap: 0.4rem; margin-left: auto; }
#moment span { max-width: 16rem; overflow: hidden; text-overflow: ellipsis; white-space: nowrap; }
[role="menuitem"] small { margin-left: auto; padding-left: 1rem; }

/* Where the page scrolls, only its margin is always in view and free of controls. */
.unsaved {
  position: fixed; top: 30%; right: 0; margin: 0; padding-inline: 0.9rem; border-radius: 0.4rem 0 0 0.4rem;
  background: var(--bad); color: var(--background); writing-mode: vertical-rl; white-space: nowrap;
  font-size: 0.8rem; font-weight: 700; line-height: var(--margin); letter-spacing: 0.03em;
}

dialog.wide-dialog { width: min(62rem, 100vw - 1.5rem); max-width: none; }
.toasts { --toasts-inset: auto auto 4rem 2.2rem; }

/* With enough room, the page fills the window and only its panels scroll. */
@media (min-width: 1050px) and (min-height: 620px) {
  .app { height: 100dvh; }
  .top-bar { position: relative; }
  .unsaved { position: absolute; inset: calc(100% - 0.5rem) auto auto var(--margin); border-radius: 0.7rem; writing-mode: horizontal-tb; }
  .side > .chains { max-height: 50%; }
  .side > .panel { flex: 1 1 0; order: 0; overflow-y: auto; }
  .app > main { grid-template: minmax(0, 1fr) / minmax(0, 1fr) 40.5rem; min-height: 0; }
}

@media (max-width: 640px) {
  .app { --margin: 0.8rem; }
  .top-bar { gap: 0.3rem; }
  .top-bar h1 { font-size: 1rem; }
  .top-bar > .row { --gap: 0.2rem; }
  #moment { padding-inline: 0.2rem; }
}

.tone-good { color: var(--good); }
.tone-bad { color: var(--bad); }

.letter {
  display: inline-grid; flex: none; place-items: center; min-width: 1.65em; height: 1.65em; padding-inline: 0.2em;
  border: 1.5px solid; border-radius: 0.45em; color: var(--old); font-weight: 700; line-height: 1;
  transition: background-color 0.2s, color 0.2s;
}
.letter.accepted { border-color: var(--new); background: var(--new); color: var(--background); }

.verdict { font-weight: 500; }
.verdict-gain, .verdict-pickup { color: var(--good); }
.verdict-neutral { color: var(--muted-foreground); }
.verdict-strands { color: var(--bad); font-weight: 650; }

/* The card under the table, which has either a chain or the introduction. */
.panel {
  display: flex; flex-direction: column; gap: 0.6rem; padding: 0.9rem 1rem;
  border: 1px solid var(--border); border-radius: 0.9rem; background: var(--card); outline: none;
}

dialog.help { width: min(36rem, 100vw - 1.5rem); max-width: none; font-size: 0.92rem; }
dialog.help p { color: inherit; }
dialog.help h2 { outline: none; }

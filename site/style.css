@import "stet/look";
@import "./styles/grid.css";
@import "./styles/panel.css";
@import "./styles/chart.css";

@palette { color: #0d6b5c; gray: warm }

:root {
  --font-size: 14px;
  --radius: 7px;
  --font-heading: "Iowan Old Style", "Palatino Linotype", Palatino, Georgia, serif;

  --paper: light-dark(#f6f3ec, #141715);
  --surface: light-dark(#fffefb, #1c201e);
  --line: light-dark(#e6e1d5, #313734);
  --jade: light-dark(#0d6b5c, #62cdb7);
  --banner: light-dark(#12332e, #0d2420);

  /* Each of these colors means one thing, wherever it's used. */
  --rise: light-dark(#0b7050, #62d6a8);
  --fall: light-dark(#a8480a, #f5a765);
  --lock: light-dark(#5546b0, #b3a8f7);
  --ceiling: light-dark(#c28a00, #e9bd4c);
  --floor: light-dark(#27609e, #7fb2ec);
  --block: light-dark(#bd2418, #ff8a7d);
  --rise-wash: #14c08c;
  --fall-wash: #ff8a2b;
  --block-wash: #ff4433;
}

body { background: var(--paper) }

.app {
  display: grid;
  grid-template: auto minmax(0, 1fr) / minmax(0, 1fr) auto;
  height: 100dvh;
}

.app > header {
  grid-column: 1 / -1;
  display: flex;
  align-items: center;
  gap: 12px;
  padding: 8px 16px;
  color-scheme: dark;
  color: #f4f1e8;
  background: var(--banner);

  h1 { margin: 0; font-size: 1.35rem; white-space: nowrap }
  > p { margin: 0 0 0 6px; color: #b5cbc4 }
  .row { flex-wrap: nowrap; gap: 2px; margin-left: auto }
}

.app > main {
  display: flex;
  flex-direction: column;
  gap: 10px;
  min-height: 0;
  padding: 12px 16px;
}

.toolbar {
  display: flex;
  flex-wrap: wrap;
  align-items: center;
  gap: 6px;

  label {
    display: flex;
    align-items: center;
    gap: 7px;
    font-weight: 400;
    color: var(--muted-foreground);
  }

  label + label { margin-left: 6px }
  select { width: auto; font-weight: 550; color: var(--foreground); background-color: var(--surface) }
  .lock-button { min-width: 6.6em; margin-left: 6px; border: 1px solid var(--lock); color: var(--lock); background: var(--surface) }
  .end { margin-left: auto }
}

.legend { column-gap: 18px }

/* A notice's own button has no words (state/notice.stet), and its × closes it. */
.toast > button:empty, .toast > button:empty + kbd { display: none }

.help {
  width: 600px;
  max-width: calc(100vw - 24px);

  li + li { margin-top: 6px }
  footer { display: flex; align-items: center; justify-content: space-between; margin-top: 16px }
}

@media (max-width: 1180px) {
  .tagline { display: none }
}

/* On a narrow screen the panel goes under the grid, which leaves room for its buttons to show. */
@media (max-width: 860px) {
  .app { display: block; height: auto }
  .app > header { gap: 8px; padding: 6px 10px }
  .app > header h1 { font-size: 1.1rem }
  .app > header .row { gap: 0 }
  .app > header button { min-width: 0; padding-inline: 8px }
  .app > header button span { display: none }
  .app > main { gap: 8px; padding: 8px 10px }
  .app .toolbar { flex-wrap: nowrap; overflow-x: auto }
  .app .toolbar > * { flex: none }
  .app .toolbar .lock-button { order: -1; margin: 0 6px 0 0 }
  .app .sheet { max-height: max(260px, 100dvh - 430px) }
  .app .legend { column-gap: 10px }
  .app .panel { width: auto; border-top: 1px solid var(--line); border-left: 0 }
  .app .panel > .listing { min-height: 380px }

  /* At the bottom, a notice would cover Accept and Discard. */
  .app:has(.has-proposal) .toasts { --toasts-inset: 0.5rem 1rem auto auto }
}

@media print {
  .app { display: block; height: auto }
  .app > header, .toolbar, .app .panel { display: none }
  .app .sheet { max-height: none; overflow: visible; zoom: 0.65 }
}

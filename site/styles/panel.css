.panel {
  --stage: var(--muted-foreground);
  display: flex;
  flex-direction: column;
  width: 340px;
  overflow-y: auto;
  border-left: 1px solid var(--line);
  background: var(--surface);
  font-variant-numeric: tabular-nums;

  &.stage-preview { --stage: var(--jade) }
  &.stage-blocked { --stage: var(--block) }
  p { margin: 0 }
  .link { color: inherit; font: inherit; text-align: left; text-decoration: none; white-space: normal }
  .link:hover { text-decoration: underline }
}

.summary {
  display: grid;
  gap: 10px;
  padding: 14px 18px 16px;
  background: color-mix(in oklab, var(--surface), var(--stage) 7%);

  .stage-selected & { background: var(--surface) }
  h2 { margin: 2px 0 0; font-size: 1.3rem; overflow-wrap: anywhere }
  .actions { --gap: 6px; min-height: 36px }

  /* The two buttons stay side by side when the panel has a scroll bar. */
  .stage-selected & .actions button { padding-inline: 8px }
}

.stage {
  color: var(--stage);
  font-size: 0.78rem;
  font-weight: 700;
  letter-spacing: 0.07em;
  text-transform: uppercase;
}

.amount {
  b { display: block; font-size: 2.3rem; font-weight: 650; letter-spacing: -0.02em; line-height: 1.2 }
  span { color: var(--muted-foreground) }
  .stage-blocked & b { color: var(--block) }
}

.slider {
  display: grid;
  grid-template-columns: 1fr auto;
  color: var(--muted-foreground);
  font-size: 0.88rem;

  input { grid-column: 1 / -1; width: 100%; margin: 0 }
  b { color: var(--foreground) }
  .floor { padding-left: 6px; border-left: 3px solid var(--floor); line-height: 1.15 }
  .ceiling { padding-right: 6px; border-right: 3px solid var(--ceiling); line-height: 1.15 }
}

.panel > section, .remarks { margin: 0; padding: 12px 18px; border-top: 1px solid var(--line) }
.panel h3 { margin: 0 0 8px; font: 650 1rem var(--font-sans) }

.remarks {
  display: grid;
  gap: 6px;
  list-style: none;

  li { display: flex; gap: 8px; margin: 0; padding: 0 }
  svg { flex: none; width: 15px; height: 15px; margin-top: 3px }
  .ceiling { color: var(--ceiling) }
  .floor { color: var(--floor) }
  .lock { color: var(--lock) }
}

/* A long table takes what's left of the panel, and scrolls by itself. Its box comes with
   margins that reach into its parent's padding, and here there's none. */
.panel > .listing {
  --background: var(--surface);
  display: flex;
  flex: 1;
  flex-direction: column;
  min-height: 220px;
  padding-inline: 0;
  padding-bottom: 0;

  h3 { padding-inline: 18px }
  > div { flex: 1 1 0; min-height: 0; margin: 0; padding: 0; border: 0; border-radius: 0 }
  table { min-width: 0; font-size: 0.83rem }
  th, td { height: auto; padding: 5px 4px }
  td { white-space: normal; overflow-wrap: anywhere }
  th:first-child, td:first-child { padding-inline: 18px 0 }
  th:last-child, td:last-child { padding-right: 12px }
  .rises { color: var(--rise) }
  .falls { color: var(--fall) }
}

.reason {
  font-weight: 600;

  &.is-locked { color: var(--lock) }
  &.is-places { color: color-mix(in oklab, var(--ceiling), var(--foreground) 30%) }
  &.is-booked { color: var(--floor) }
  + button { width: 24px; min-width: 0; min-height: 22px; margin-left: 2px; vertical-align: middle }
}

.limits {
  label { display: flex; align-items: center; justify-content: space-between; gap: 8px; margin: 4px 0 0; font-weight: 400 }
  input { flex: none; width: 92px; min-height: 28px; padding-block: 0; text-align: right }
}

.locks {
  ul { margin: 0; padding: 0; outline: none; list-style: none }
  li { display: flex; align-items: center; gap: 6px; margin: 0; padding: 0 }
  b { margin-left: auto; color: var(--lock) }
}

.suggestions {
  button {
    display: block;
    width: 100%;
    margin-top: 5px;
    padding: 6px 10px;
    border: 1px solid var(--line);
    border-radius: var(--radius);
    font-weight: 550;
    text-align: left;
  }

  button:hover { border-color: var(--jade); background: color-mix(in oklab, var(--surface), var(--jade) 7%) }
  small { display: block; color: var(--muted-foreground); font-weight: 400 }
}

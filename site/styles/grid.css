.sheet {
  --widest-heading: 200px;
  min-height: 0;
  overflow: auto;
  scroll-padding: 36px 0 0 var(--widest-heading);
  border: 1px solid var(--line);
  border-radius: 10px;
  background: var(--surface);
}

#grid {
  width: 100%;
  margin: 0;
  border-collapse: separate;
  border-spacing: 0;
  outline: none;
  font-size: 0.9rem;
  font-variant-numeric: tabular-nums;
  user-select: none;

  /* A cell's color is its base, with a wash of whatever is happening to it on top. */
  th, td {
    --base: var(--surface);
    padding: 3px 6px;
    border: 0;
    border-bottom: 1px solid var(--line);
    background: color-mix(in oklab, var(--base), var(--wash, var(--base)) var(--depth, 0%));
    color: var(--foreground);
    font-size: inherit;
    text-align: right;
    vertical-align: middle;
    white-space: nowrap;
  }

  tr.group > *, td.group, td.whole { --base: color-mix(in oklab, var(--surface), var(--paper) 85%) }
  tr.whole > * { --base: color-mix(in oklab, var(--paper), var(--line) 60%) }
  td.group, thead th.group { border-left: 1px solid var(--line) }
  tbody tr:last-child > * { border-bottom: 0 }

  th { position: sticky; font-weight: 450 }
  th.group, th.whole { font-weight: 650 }
  th.current { --wash: var(--jade); --depth: 16% }
  th button { display: inline-flex; align-items: center; gap: 2px; min-height: 24px; padding: 0; font: inherit; white-space: nowrap }
  th svg { width: 13px; height: 13px; color: var(--muted-foreground) }

  thead th, .corner { top: 0; z-index: 2; height: 34px; border-bottom-color: var(--muted-foreground) }
  .corner { position: sticky; left: 0; z-index: 3; width: 1%; padding-left: 12px; color: var(--muted-foreground); text-align: left }
  tbody th { left: 0; z-index: 1; max-width: var(--widest-heading); padding-left: 12px; overflow: hidden; text-align: left; text-overflow: ellipsis }
  tbody th, .corner { border-right: 1px solid var(--line) }
  tbody th.group { padding-left: 7px }
  tbody th.member { padding-left: 22px }

  tbody td { position: relative; height: 41px; min-width: 50px; line-height: 1.25; cursor: cell }
  td b { display: block; font-weight: 450 }
  td small { display: block; min-height: 1.25em; font-size: 0.73rem; color: var(--muted-foreground) }
  tr:not(.member) b, td:not(.member) b { font-weight: 650 }
  td.zero b { color: var(--muted-foreground) }

  &:not(.has-proposal) tr.member td.member { --wash: var(--jade); --depth: calc(var(--heat) * 0.17) }
  td.rises { --wash: var(--rise-wash); --ink: var(--rise) }
  td.falls { --wash: var(--fall-wash); --ink: var(--fall) }
  td.rises, td.falls { --depth: var(--strength); small { color: var(--ink); font-weight: 650 } }
  td.typed.rises, td.typed.falls { background: var(--ink); b, small { color: var(--surface) } }
  td.blocking { --wash: var(--block-wash); --depth: 24%; small { color: var(--block); font-weight: 650 } }

  td.locked { box-shadow: inset 0 0 0 1px var(--lock); b, small { color: var(--lock); font-weight: 650 } }
  td svg { width: 10px; height: 10px; margin-right: 2px; vertical-align: -1px; stroke-width: 3 }
  td.full { box-shadow: inset 0 3px var(--ceiling) }
  td.floored { box-shadow: inset 0 -3px var(--floor) }
  td.full.floored { box-shadow: inset 0 3px var(--ceiling), inset 0 -3px var(--floor) }

  td[aria-selected="true"] { outline: 2px solid var(--muted-foreground); outline-offset: -2px }
  &:focus-within td[aria-selected="true"] { outline-color: var(--jade) }
  &.has-proposal td.typed:not(.rises, .falls) { outline: 2px dashed var(--block); outline-offset: -2px }
  &.has-proposal td.reshaped { outline: 2px dashed var(--jade); outline-offset: -2px }
}

#entry {
  position: absolute;
  inset: 0 0 0 auto;
  z-index: 1;
  width: max(100%, 78px);
  height: 100%;
  min-height: 0;
  padding: 0 6px;
  border: 2px solid var(--jade);
  border-radius: 2px;
  outline: none;
  background: var(--surface);
  font-weight: 650;
  text-align: right;
  user-select: text;

  &[aria-invalid="true"] { border-color: var(--block) }
}

.entry-hint {
  max-width: calc(100vw - 20px);
  padding: 5px 10px;
  border: 1px solid var(--line);
  border-radius: var(--radius);
  background: var(--surface);
  box-shadow: 0 4px 14px #0003;
  font-size: 0.88rem;
  text-align: left;
  white-space: normal;
}

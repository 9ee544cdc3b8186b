.season {
  --target: color-mix(in oklab, var(--surface), var(--jade) 32%);

  svg { display: block; width: 100%; max-height: 170px }
  .target { fill: var(--target) }
  .booked { fill: var(--floor) }
  .rise { fill: var(--rise-wash) }
  .fall { fill: var(--fall-wash); fill-opacity: 0.55 }
  .ceiling { stroke: var(--ceiling); stroke-width: 2 }
  .last-year { fill: none; stroke: var(--foreground); stroke-width: 1.2; stroke-dasharray: 3 2; pointer-events: none }
  .aside { opacity: 0.45 }
  text { fill: var(--muted-foreground); font-size: 9.5px; text-anchor: middle }
  .key { justify-content: space-between; margin-top: 6px }
}

/* A key is a row of words, each after a sample of the mark that it explains. */
.key {
  display: flex;
  flex-wrap: wrap;
  gap: 2px 12px;
  margin: 0;
  padding: 0;
  color: var(--muted-foreground);
  font-size: 0.82rem;
  list-style: none;

  li { display: flex; align-items: center; gap: 5px; margin: 0; padding: 0 }
  li::before { content: ""; width: 11px; height: 11px }
  .key-booked::before { background: var(--floor) }
  .key-target::before { background: var(--target) }
  .key-ceiling::before { height: 3px; background: var(--ceiling) }
  .key-floor::before { height: 3px; background: var(--floor) }
  .key-peak::before { background: color-mix(in oklab, var(--surface), var(--jade) 20%) }
  .key-rise::before { background: var(--rise-wash) }
  .key-fall::before { background: var(--fall-wash) }
  .key-lock::before { content: none }
  .key-lock svg { width: 11px; height: 11px; color: var(--lock); stroke-width: 3 }
  .key-last-year::before { height: 0; border-top: 1.5px dashed var(--foreground) }
}

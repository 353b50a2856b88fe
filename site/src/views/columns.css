.stages { display: grid; grid-template-columns: repeat(4, minmax(0, 1fr)); gap: 0.9rem }

.stage {
  display: flex;
  flex-direction: column;
  padding: 0.7rem;
  border-radius: 0.9rem;
  background: color-mix(in oklab, var(--stage) 8%, var(--paper));
}

header { display: flex; flex-wrap: wrap; align-items: baseline; justify-content: space-between; padding: 0.1rem 0.3rem 0.6rem }
h2 { margin: 0; font-size: 1.2rem; color: var(--stage) }
h2 :global(svg) { width: 1.05rem; height: 1.05rem; margin-inline-end: 0.35rem }
header p { width: 100%; margin: 0 }
header p, .tally { font-size: 0.8rem; color: var(--muted-foreground) }

.cards { display: flex; flex: 1; flex-direction: column; gap: 0.6rem; min-height: 5rem; margin: 0; padding: 0; list-style: none }

.cards > :global(li) {
  position: relative;
  margin: 0;
  padding: 0.75rem 0.8rem;
  border: 1px solid var(--border);
  border-radius: 0.65rem;
  background: var(--card);
  box-shadow: 0 1px 2px rgb(40 40 20 / 0.06);
}

/* The handle for dragging sits in the corner, to leave the card its full width. */
.cards > :global(li > button) { position: absolute; top: 0.4rem; inset-inline-end: 0.25rem }

@media (max-width: 66rem) {
  .stages { grid-template-columns: repeat(2, minmax(0, 1fr)) }
}

@media (max-width: 36rem) {
  .stages { grid-template-columns: minmax(0, 1fr) }
}

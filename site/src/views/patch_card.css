.patch { display: grid; gap: 0.4rem; flex: 1; min-width: 0; font-size: 0.85rem }
.patch p { margin: 0 }
h3 { margin: 0 1.5rem 0 0; font-size: 1.05rem; line-height: 1.2; overflow-wrap: anywhere }

.about { color: var(--muted-foreground) }
.progress { display: flex; flex-wrap: wrap; align-items: center; gap: 0.2rem 0.5rem }
.run { color: var(--watching); font-weight: 600; font-size: 0.8rem }
.covered { color: var(--treated); font-weight: 600; font-size: 0.8rem }

.facts { display: grid; gap: 0.2rem; margin: 0; padding: 0; list-style: none }
.facts li { display: flex; gap: 0.4rem; margin: 0; color: var(--muted-foreground); line-height: 1.3 }
.facts :global(svg) { flex: none; width: 0.9rem; height: 0.9rem; margin-top: 0.1rem }
.facts .overdue { color: var(--treated) }
.facts .seed { color: var(--seed-text) }

footer { display: flex; flex-wrap: wrap; align-items: center; justify-content: flex-end; gap: 0.4rem; margin-top: 0.1rem }
.planned { margin-inline-end: auto; font-size: 0.8rem; font-weight: 600 }
footer .primary { order: 1; width: 100% }

.patch-sheet { display: flex; flex-direction: column; gap: 1.1rem; width: min(30rem, 100vw); max-width: none }
.patch-sheet > * { flex: none; margin: 0 }

header { display: grid; grid-template-columns: 1fr auto; align-items: start }
header p { grid-column: 1 / -1; margin: 0; color: var(--muted-foreground) }
h2 { margin: 0; font-size: 1.6rem; overflow-wrap: anywhere }
h3 { display: flex; align-items: baseline; justify-content: space-between; margin: 0; font-size: 1.1rem }
h3 small { font: 0.85rem var(--font-sans); color: var(--muted-foreground) }
section { display: grid; gap: 0.5rem }
.work-ahead p { margin: 0 }

.steps { display: grid; grid-template-columns: repeat(4, 1fr); gap: 3px }
.steps button { min-width: 0; padding-inline: 0; color: var(--stage); background: color-mix(in oklab, var(--stage) 10%, transparent) }
.steps button[aria-pressed="true"] { color: var(--card); background: var(--stage); font-weight: 600 }

.notes { padding: 0.7rem 0.9rem; border-radius: var(--radius); background: var(--muted); white-space: pre-wrap; overflow-wrap: anywhere }
.neighbors { display: flex; flex-wrap: wrap; gap: 0 0.6rem; margin: 0 }
.neighbors span { min-width: 7rem; color: var(--muted-foreground) }

.log { margin: 0; padding: 0; list-style: none; outline: none }
.log li { display: grid; grid-template-columns: auto auto 1fr; align-items: center; gap: 0.6rem; margin: 0; padding: 0.25rem 0; border-top: 1px solid var(--border) }
.log p { display: flex; align-items: center; justify-content: space-between; min-height: 1.9rem; margin: 0 }

.patch-sheet > footer { display: flex; flex-wrap: wrap; gap: 0.5rem; margin-top: auto }
footer .danger { margin-inline-start: auto }

/* The buttons stay in view below a long log. */
@media screen {
  .patch-sheet { padding-bottom: 0 }
  section button { scroll-margin-bottom: 5rem }
  .patch-sheet > footer { position: sticky; bottom: 0; padding-block: 0.8rem 1.5rem; border-top: 1px solid var(--border); background: inherit }
}

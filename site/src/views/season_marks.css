.marks { display: inline-flex; gap: 3px }

.mark {
  display: inline-grid;
  place-items: center;
  flex: none;
  width: 1.3rem;
  height: 1.3rem;
  border-radius: 0.35rem;
  color: var(--mark);
  background: color-mix(in oklab, var(--mark) 17%, transparent);
}

.mark :global(svg) { width: 0.8rem; height: 0.8rem; stroke-width: 2.6 }

[data-kind="standing"] { --mark: var(--found) }
[data-kind="treated"] { --mark: var(--treated) }
[data-kind="empty"] { --mark: var(--cleared) }
[data-kind="skipped"] { --mark: var(--muted-foreground) }
[data-kind="open"] { border: 1.5px dashed var(--input); background: none }

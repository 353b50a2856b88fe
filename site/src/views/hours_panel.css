.entry { display: flex; align-items: center; gap: 1rem }
.entry input:first-child { flex: none; width: 6.5rem; font-size: 1.3rem; font-weight: 600 }
.entry [type="range"] { flex: 1; min-width: 0 }

.bar { display: flex; gap: 2px; height: 1.4rem; margin: 0.9rem 0 0.7rem; overflow: hidden; border-radius: 0.4rem }
.bar:empty { background: var(--muted) }
.bar span { flex-basis: 0; background: var(--share); transition: flex-grow 0.2s }

.shares { display: grid; grid-template-columns: repeat(auto-fit, minmax(7rem, 1fr)); gap: 0.5rem; margin: 0 }
.shares div { padding-inline-start: 0.6rem; border-inline-start: 4px solid var(--share) }
dt { font-size: 0.85rem; color: var(--muted-foreground) }
dd { margin: 0; font-size: 1.25rem; font-weight: 600 }
.alert { margin: 0.8rem 0 0 }

[data-share="logged"] { --share: var(--muted-foreground) }
[data-share="follow_ups"] { --share: var(--follow-up) }
[data-share="new_starts"] { --share: var(--new-start-fill) }
[data-share="unplanned"] { --share: var(--border) }

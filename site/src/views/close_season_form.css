p { margin: 0 }
.unfinished { max-height: 16rem; margin: 0; padding: 0.6rem 0.9rem; overflow: auto; border-radius: var(--radius); background: var(--muted); list-style: none }
.unfinished li { margin: 0.15rem 0 }
.loss { color: var(--found) }

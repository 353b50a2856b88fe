.jobs { margin: 0; padding: 0; list-style: none; outline: none }
.jobs > li { display: flex; flex-wrap: wrap; align-items: center; gap: 0.5rem 1rem; margin: 0; padding: 0.7rem 0; border-top: 1px solid var(--border); break-inside: avoid }

[data-work] { --work: var(--follow-up) }
[data-work="start"] { --work: var(--new-start) }

.place { display: grid; place-items: center; width: 1.8rem; height: 1.8rem; border-radius: 50%; background: var(--work); color: var(--card); font-weight: 700 }

.what { display: flex; flex: 1 1 14rem; flex-wrap: wrap; align-items: baseline; gap: 0.1rem 0.6rem; min-width: 0 }
.what p { width: 100%; margin: 0; font-size: 0.85rem }
h3 { margin: 0; font-size: 1.05rem }
.work { color: var(--work); font-size: 0.85rem; font-weight: 600 }
.what .parts-mark { margin-top: 0.25rem }
.partial { color: var(--seed-text) }
.look { color: var(--work) }

.calendar { flex: none }
.calendar div { display: flex; gap: 1px }
.calendar span { width: 0.9rem; border-radius: 2px; background: var(--muted); color: var(--muted-foreground); font-size: 0.62rem; line-height: 1.2rem; text-align: center }
.calendar .seeding { background: var(--seed-text); color: var(--card) }
.calendar .now { box-shadow: 0 2px 0 var(--foreground) }
.calendar small { display: block; margin-top: 0.25rem; color: var(--muted-foreground) }
.calendar .late { color: var(--seed-text) }

.buttons { display: grid; gap: 0.3rem; width: 5.6rem; margin-inline-start: auto }

@media print {
  .buttons, .print, .parts-mark button { display: none }
}

.stream { padding-bottom: 0.6rem }

.ring { display: inline-block; width: 0.9rem; height: 0.9rem; border: 2px dashed var(--seed); border-radius: 50%; vertical-align: -0.15rem }

.legend { display: flex; flex-wrap: wrap; gap: 0.2rem; margin-top: 0.3rem }
.legend button { gap: 0; border-radius: 1rem }
.legend [aria-pressed="true"] { background: color-mix(in oklab, var(--species) 22%, var(--card)); font-weight: 600 }

.panel.empty { padding-block: 3rem }

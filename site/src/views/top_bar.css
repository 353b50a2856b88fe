.top-bar { display: flex; flex-wrap: wrap; align-items: center; gap: 0.6rem 0.8rem; padding: 1rem 0 0.6rem }

hgroup { display: block; flex: 1 1 14rem; min-width: 0 }
hgroup p { margin: 0; font-size: 0.7rem; font-weight: 600; letter-spacing: 0.09em; text-transform: uppercase; color: var(--primary-text) }
h1 { margin: 0; font-size: 1.65rem; line-height: 1.15; overflow-wrap: anywhere }

.tools { display: flex; flex-wrap: wrap; align-items: center; gap: 0.4rem }

.example { margin: 0 0 0.2rem; padding: 0.4rem 0.8rem; border-radius: var(--radius); background: color-mix(in oklab, var(--primary) 10%, var(--paper)); font-size: 0.9rem }

@media (max-width: 36rem) {
  .tools { flex: 1 1 100%; justify-content: space-between; gap: 0.2rem }
  .tools > button:not(.icon) :global(svg) { display: none }
}

@media print {
  .tools, .example { display: none }
}

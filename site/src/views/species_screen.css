.panel { --background: var(--card) }
.row-buttons { display: inline-flex; gap: 0.2rem }

.method { display: grid; grid-template-columns: repeat(auto-fit, minmax(15rem, 1fr)); gap: 1rem 2rem; margin: 0 }
dt { color: var(--primary-text); font-weight: 600 }
dd { margin: 0.2rem 0 0 }

.plan { display: grid; grid-template-columns: minmax(0, 3fr) minmax(0, 2fr); align-items: start; gap: 0.9rem }

@media (max-width: 66rem) {
  .plan { grid-template-columns: minmax(0, 1fr) }
}

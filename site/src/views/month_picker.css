.months { display: grid; grid-template-columns: repeat(12, 1fr); gap: 3px; width: 100% }

label {
  position: relative;
  display: block;
  padding: 0.5rem 0;
  border-radius: 0.4rem;
  background: var(--muted);
  font-size: 0.8rem;
  text-align: center;
}

label:has(:checked) { background: var(--seed-text); color: var(--card); font-weight: 600 }
label:has(:focus-visible) { outline: 2px solid var(--ring); outline-offset: 1px }

/* The box covers its label, which shows its state. */
input { position: absolute; inset: 0; width: 100%; height: 100%; margin: 0; opacity: 0; cursor: pointer }

@media (max-width: 36rem) {
  .months { grid-template-columns: repeat(6, 1fr) }
}

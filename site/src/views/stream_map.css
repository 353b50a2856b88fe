.map { max-height: 30rem; overflow: auto; background: radial-gradient(var(--border) 0.8px, transparent 1px) 0 0 / 18px 18px }
.map > svg { display: block; width: 100% }

.water, .seeds { fill: none; stroke-linecap: round }
.water { stroke: var(--water) }

/* Each species starts at its own point in the animation, so that two can share a channel. */
.seeds { stroke: var(--species); stroke-width: 6; stroke-dasharray: 0 16; animation: drift 0.9s linear infinite }

.marker { cursor: pointer; outline: none; transition: opacity 0.15s }
.faded { opacity: 0.25 }
.alarm { fill: var(--card); stroke: var(--seed); stroke-width: 2; stroke-dasharray: 4 3 }
.body { fill: var(--species); stroke: var(--species); stroke-width: 2.5 }
.glyph { color: white }
.glyph :global(svg) { width: 14px; height: 14px; stroke-width: 2.6 }

/* The color drains out of a patch as it's brought under control. */
[data-stage="treated"] .body { fill: color-mix(in oklab, var(--species) 40%, var(--card)) }
[data-stage="watching"] .body, [data-stage="cleared"] .body { fill: var(--card) }
[data-stage="cleared"] .body { stroke-width: 1.2 }
.marker:not([data-stage="found"]) .glyph { color: var(--foreground) }

.marker:focus-visible .body { stroke: var(--foreground); stroke-width: 4 }
.marker:hover text, .marker:focus-visible text { text-decoration: underline }

text {
  fill: var(--foreground);
  stroke: var(--card);
  stroke-width: 4;
  stroke-linejoin: round;
  paint-order: stroke;
  font-size: 13px;
  text-anchor: middle;
}

@media (prefers-reduced-motion: reduce) {
  .seeds { animation-play-state: paused }
}

@keyframes drift {
  to { stroke-dashoffset: -16 }
}

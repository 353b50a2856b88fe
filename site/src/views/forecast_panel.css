.earlier { background: var(--follow-up) }
.new { background: var(--new-start-fill) }
.key span { display: inline-block; width: 0.65rem; height: 0.65rem; margin-inline: 0.7rem 0.3rem; border-radius: 2px }
.key span:first-child { margin-inline-start: 0 }
.summary { margin: 0 }
.assumed, .caution { margin: 0.3rem 0 0; font-size: 0.85rem; color: var(--seed-text) }
.small-print { margin: 0; font-size: 0.8rem; color: var(--muted-foreground) }

.chart { display: flex; gap: 0.35rem; margin: 0.8rem 0; padding: 0; overflow-x: auto; list-style: none }
.chart li { display: flex; flex: 1 0 2rem; flex-direction: column; justify-content: flex-end; max-width: 5rem; height: 13rem; margin: 0; text-align: center }
.chart li:focus-visible { outline-offset: -2px }
.chart span { flex: none; height: calc(var(--part) * 10rem); transition: height 0.2s }
.chart b { font-size: 0.85rem }
.chart small { border-top: 1px solid var(--input); padding-top: 0.15rem; color: var(--muted-foreground) }
.chart .now small { color: var(--foreground); font-weight: 700 }

.starts { margin: 0; padding: 0; list-style: none }
.starts > li { display: grid; gap: 0.25rem; margin: 0; padding: 0.65rem 0; border-top: 1px solid var(--border); --tint: var(--new-start) }
.starts > .unfunded { --tint: var(--muted-foreground) }
.starts h3 { margin: 0; font-size: 1.05rem; overflow-wrap: anywhere }
.starts h3 small { font: 0.8rem var(--font-sans); color: var(--muted-foreground) }
.starts p { margin: 0; font-size: 0.85rem }

.ahead { display: flex; flex-wrap: wrap; gap: 3px; margin: 0; padding: 0; list-style: none }

.ahead li {
  display: grid;
  min-width: 2.6rem;
  margin: 0;
  padding: 0.2rem;
  border-radius: 0.3rem;
  background: color-mix(in oklab, var(--tint, var(--follow-up)) calc(8% + var(--part) * 35%), transparent);
  font-size: 0.85rem;
  line-height: 1.2;
  text-align: center;
}

.ahead small { font-size: 0.68rem; color: inherit }

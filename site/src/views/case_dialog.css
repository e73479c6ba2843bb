.case { width: min(54rem, 100vw - 1.5rem); max-width: none; }

header { display: flex; align-items: center; justify-content: space-between; }
h2 { font-size: 1.45rem; }
h2 small { margin-left: 0.3rem; color: var(--muted-foreground); font: 400 0.85rem var(--font-sans); }

.facts { display: flex; flex-wrap: wrap; gap: 0.4rem 2.2rem; margin: 0.6rem 0 1rem; }
.facts div { display: block; }
.facts dt { color: var(--muted-foreground); font-size: 0.78rem; }
.facts dd { margin: 0; font: 700 1.2rem var(--font-heading); }

.forecast, #second-look { margin: 0.8rem 0 0; padding: 0.5rem 0.75rem; border-radius: 6px; background: var(--muted); color: var(--foreground); font-size: 0.9rem; }
.forecast.losing { background: color-mix(in srgb, var(--expired) 13%, transparent); }

.history { margin: 0.8rem 0 0; padding: 0; list-style: none; font-size: 0.86rem; }
.history li { margin: 0; }
.history time { display: inline-block; width: 6.2rem; color: var(--muted-foreground); }

footer { display: flex; justify-content: end; gap: 0.5rem; margin-top: 0.8rem; }
button[aria-pressed="true"] { background: var(--primary); color: var(--primary-foreground); }

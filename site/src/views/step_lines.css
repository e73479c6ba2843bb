li { display: grid; grid-template-columns: 5.3rem minmax(0, 1fr) auto; align-items: baseline; column-gap: 0.3rem; margin: 0; padding: 0.2rem 0; border-top: 1px solid var(--border); font-size: 0.82rem; line-height: 1.35; }
time { color: var(--muted-foreground); }

small { display: block; grid-column: 2 / -1; color: var(--muted-foreground); font-size: 0.78rem; }
.skipped { color: var(--expired); }

.top-bar {
  position: sticky;
  top: 0;
  z-index: 5;
  display: flex;
  flex-wrap: wrap;
  align-items: center;
  gap: 0.5rem 1.5rem;
  padding: 0.6rem var(--gutter);
  border-bottom: 1px solid var(--border);
  background: var(--card);
}

h1 { flex: 1; margin: 0; font-size: 1.45rem; white-space: nowrap; }

.clock { display: grid; grid-template-columns: 1fr auto; gap: 0.2rem 0.5rem; align-items: baseline; width: 15rem; }
.clock span { color: var(--muted-foreground); font-size: 0.8rem; }
.clock progress { grid-column: 1 / -1; width: 100%; height: 0.3rem; }

.controls { --gap: 0.4rem; }
.play { min-width: 5.6rem; }

@media (max-width: 900px) {
  /* The title scrolls away, and the clock and the buttons stay. */
  .top-bar { top: -2.1rem; }
  h1 { flex-basis: 100%; font-size: 1.1rem; }
  .clock { flex: 1; }
}

@media (max-width: 600px) {
  .clock { flex-basis: 100%; }
  .controls { flex: 1; flex-wrap: nowrap; }
  .controls .primary { flex: 1; }
}

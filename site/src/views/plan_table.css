/* The table expects the page's background, and here it sits on a card. A row that's pointed at keeps its shade. */
.compared :global(table), .compared :global(th), .compared :global(tr:not(:hover) td) { background: var(--card); }
.compared :global(th) { white-space: normal; }

.name { height: auto; min-width: 6.5rem; max-width: 16rem; justify-content: start; padding-block: 0.25rem; overflow-wrap: anywhere; text-align: start; white-space: normal; }
.name[aria-pressed="true"] { background: var(--planned); color: var(--card); }
.score { position: relative; display: inline-flex; align-items: center; gap: 0.3rem; color: var(--expired); font-weight: 600; }
.score.met { color: var(--fresh); }

p { min-height: 1lh; margin: 0; color: var(--muted-foreground); font-size: 0.78rem; }
.about { margin-top: 0.4rem; }

@media (min-width: 769px) and (max-width: 1000px) {
  .compared :global(th), .compared :global(td) { padding-inline: 0.3rem; font-size: 0.82rem; }
}

/* On a phone the table's rows become cards, which go abreast so that they can be compared. */
@media (max-width: 768px) {
  .compared :global(tbody) { display: grid; grid-template-columns: repeat(auto-fill, minmax(7.5rem, 1fr)); column-gap: 1rem; }
  .compared :global(tr) { grid-template-rows: 1fr; }
  .compared :global(td) { display: flex; align-items: baseline; justify-content: space-between; gap: 0.3rem; white-space: nowrap; }
  .compared :global(td)::before { flex: 1; width: auto; min-width: 0; font-size: 0.76rem; line-height: 1.2; white-space: normal; }
  .name { flex: 1; min-width: 0; }
}

/* The table expects the page's background, and here it sits on a card. */
.compared :global(table), .compared :global(th), .compared :global(td) { background: var(--card); }
.compared :global(th) { white-space: normal; }

.name { height: auto; min-width: 6.5rem; max-width: 16rem; justify-content: start; padding-block: 0.25rem; overflow-wrap: anywhere; text-align: start; white-space: normal; }
.name[aria-pressed="true"] { background: var(--planned); color: var(--card); }
.score { position: relative; display: inline-flex; align-items: center; gap: 0.3rem; color: var(--expired); font-weight: 600; }
.score.met { color: var(--fresh); }

p { min-height: 1lh; margin: 0; color: var(--muted-foreground); font-size: 0.78rem; }
.about { margin-top: 0.4rem; }

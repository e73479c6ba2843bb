.panel { padding-top: 0.4rem; }

/* The tables expect the page's background, and here they sit on a card. A row that's pointed at keeps its shade. */
.panel :global(table), .panel :global(th), .panel :global(tr:not(:hover) td) { background: var(--card); }

.about { max-width: 58rem; margin: 0.8rem 0; color: var(--muted-foreground); font-size: 0.86rem; }
.pages { margin-top: 0.6rem; }
small { color: var(--muted-foreground); }

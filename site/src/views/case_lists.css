.panel { padding-top: 0.4rem; }

/* The tables expect the page's background, and here they sit on a card. */
.panel :global(table), .panel :global(th), .panel :global(td) { background: var(--card); }

.about { max-width: 58rem; margin: 0.8rem 0; color: var(--muted-foreground); font-size: 0.86rem; }
.pages { margin-top: 0.6rem; }
small { color: var(--muted-foreground); }

/* The tables take their background from the page, and here they sit on a card. */
.panel { --background: var(--card); padding-top: 0.4rem; }

.about { max-width: 58rem; margin: 0.8rem 0; color: var(--muted-foreground); font-size: 0.86rem; }
.pages { margin-top: 0.6rem; }
small { color: var(--muted-foreground); }

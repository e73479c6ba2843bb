.briefing { display: grid; grid-template-columns: minmax(0, 1fr) 19.5rem; gap: 0.5rem var(--gap-between); align-items: center; }
.briefing > div { padding-inline: 0.2rem; }

header { display: flex; flex-wrap: wrap; align-items: center; column-gap: 0.5rem; }
h2 { font-size: 1.3rem; }
h3 { margin: 0; color: var(--muted-foreground); font: 600 0.78rem var(--font-sans); }
p { max-width: 56rem; margin: 0; font-size: 0.92rem; line-height: 1.4; }

.targets { margin: 0; padding: 0; list-style: none; font-size: 0.82rem; }
.targets li { position: relative; display: flex; align-items: center; gap: 0.4rem; margin: 0; color: var(--expired); }
.targets li.met { color: var(--fresh); }
.targets span { color: var(--foreground); }
.targets b { margin-left: auto; font-variant-numeric: tabular-nums; }
.covers { margin-top: 0.2rem; color: var(--muted-foreground); font-size: 0.78rem; }

@media (max-width: 760px) {
  .briefing { grid-template-columns: minmax(0, 1fr); }
}

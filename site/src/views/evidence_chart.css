.chart { display: grid; grid-template-columns: 13.5rem minmax(0, 1fr); margin: 0; }

.axis { position: relative; grid-column: -2; height: 1.3rem; color: var(--muted-foreground); font-size: 0.72rem; }
.axis span { position: absolute; bottom: 0; padding-left: 0.25rem; border-left: 1px solid var(--ghost); white-space: nowrap; }

.label { display: grid; margin: 0; padding: 0.25rem 0; border-top: 1px solid var(--border); color: var(--foreground); font-size: 0.86rem; line-height: 1.3; }
.label small { color: var(--muted-foreground); font-size: 0.76rem; }

.track { position: relative; min-height: 1.7rem; border-top: 1px solid var(--border); }
.track i { position: absolute; top: 50%; translate: 0 -50%; }

.waiting { border-top: 2px solid var(--ghost); }
.expected_wait { border-top: 2px dotted var(--ghost); }
.current, .expired, .expected_life { height: 0.9rem; border-radius: 3px; }
.current { background: var(--fresh); }
.expired { background: var(--repeated); }
.expected_life { border: 1.5px dashed var(--fresh); }
.today, .decided { height: calc(100% + 1px); margin-left: -1px; }
.today { border-left: 2px solid var(--foreground); }
.decided { border-left: 2px solid var(--appeal); }

.key { display: flex; flex-wrap: wrap; gap: 0.2rem 1rem; margin: 0; padding: 0.5rem 0 0; border-top: 1px solid var(--border); list-style: none; color: var(--muted-foreground); font-size: 0.76rem; }
.key li { display: flex; align-items: center; gap: 0.35rem; margin: 0; }
.key i { width: 1.1rem; }
.key .today, .key .decided { width: 0; height: 0.9rem; }

@media (max-width: 600px) {
  .chart { grid-template-columns: minmax(0, 1fr); }
  .label { display: flex; flex-wrap: wrap; align-items: baseline; justify-content: space-between; column-gap: 0.5rem; }
  .track { border-top: 0; }
}

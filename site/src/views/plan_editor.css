.editor { width: min(42rem, 100vw - 1.5rem); max-width: none; }

form { display: grid; grid-template-columns: minmax(0, 1fr); gap: 0.7rem; max-width: none; }
h2 { font-size: 1.45rem; }
p { margin: 0; }
.hint { color: var(--muted-foreground); font-size: 0.82rem; }

.step { display: grid; flex: 1; grid-template-columns: 9rem minmax(0, 1fr) auto; align-items: center; gap: 0.2rem 0.4rem; min-width: 0; }
select { width: 100%; min-width: 0; }
.note { grid-column: 1 / -1; }
.note:empty { display: none; }

.add { justify-self: start; }
footer { display: flex; justify-content: end; gap: 0.5rem; }

@media (max-width: 600px) {
  .step { grid-template-columns: minmax(0, 1fr) auto; }
  .what { grid-column: 1 / -1; grid-row: 2; height: auto; white-space: normal; }
}

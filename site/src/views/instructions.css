.instructions { display: grid; gap: 0.7rem; align-content: start; }

fieldset { display: block; min-width: 0; margin: 0; padding: 0; border: 0; }
legend { margin: 0 0 0.3rem; padding: 0; font-size: 0.82rem; font-weight: 600; }
.hint { min-height: 2.7em; margin: 0.3rem 0 0; color: var(--muted-foreground); font-size: 0.78rem; line-height: 1.35; }

.choices { display: flex; flex-wrap: wrap; gap: 0.25rem; }

.choice {
  position: relative;
  display: block;
  flex: 1 1 40%;
  padding: 0.35rem 0.3rem;
  border: 1px solid var(--border);
  border-radius: 6px;
  font-size: 0.86rem;
  font-weight: 400;
  text-align: center;
}

.choice.pace { flex-basis: 20%; }
.choice:hover { background: var(--muted); }
.choice:has(:checked) { border-color: var(--primary); background: var(--primary); color: var(--primary-foreground); }
.choice:has(:focus-visible) { outline: 2px solid var(--ring); outline-offset: 2px; }
fieldset:disabled .choice { opacity: 0.6; }

/* The radio button covers its label unseen, so it still takes the clicks and the keys. */
.choice input { position: absolute; inset: 0; width: 100%; height: 100%; margin: 0; opacity: 0; cursor: pointer; }

@media (min-width: 700px) and (max-width: 1100px) {
  .instructions { grid-template-columns: repeat(3, 1fr); column-gap: 1.2rem; }
  h2 { grid-column: 1 / -1; }
}

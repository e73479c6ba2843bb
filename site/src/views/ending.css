.ending { display: grid; grid-template-columns: minmax(0, 1fr) 19.5rem; gap: 1rem 2rem; padding: 1.2rem 1.4rem; border-top: 4px solid var(--primary); outline: none; scroll-margin-top: 9rem; }

h2 { font-size: 1.9rem; }
.summary { max-width: 46rem; margin: 0.2rem 0 0.9rem; }
.caveat { margin: 0.7rem 0 0; color: var(--muted-foreground); font-size: 0.82rem; }

dl { display: grid; grid-template-columns: repeat(auto-fit, minmax(8.5rem, 1fr)); gap: 0.8rem; margin: 0; }
dl div { display: block; }
dt { color: var(--muted-foreground); font-size: 0.82rem; font-weight: 600; }
dd { margin: 0; }
.yours { font: 700 1.75rem/1.2 var(--font-heading); }
.alone { color: var(--muted-foreground); font-size: 0.8rem; }

.next { display: grid; gap: 1rem; align-content: center; }

@media (max-width: 900px) {
  .ending { grid-template-columns: minmax(0, 1fr); }
}

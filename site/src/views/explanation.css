.explanation { width: min(40rem, 100vw - 1.5rem); max-width: none; }

h2 { font-size: 1.45rem; outline: none; }
h3 { margin: 1rem 0 0; font: 700 1.05rem var(--font-heading); }
p, ul { margin: 0.4rem 0 0; color: var(--foreground); font-size: 0.92rem; }
li { margin: 0.15rem 0; }
footer { display: flex; justify-content: end; margin-top: 1rem; }

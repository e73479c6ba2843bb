@import "stet/look";

@palette { color: #17696b; gray: warm }

/* The layout of each part is in the style sheet beside its view. */
:root {
  --font-size: 15px;
  --font-heading: "Iowan Old Style", Charter, Georgia, "Liberation Serif", serif;
  --radius: 8px;
  --gutter: max(clamp(0.75rem, 2vw, 1.5rem), (100% - 92rem) / 2);
  --gap-between: 0.75rem;

  /* Each color means the same thing wherever it's used. */
  --paper: light-dark(#f4f0e7, #151412);
  --fresh: light-dark(#1d7f81, #54bdbd);
  --repeated: light-dark(#d9961a, #e8b04a);
  --expired: light-dark(#c8372d, #f2756a);
  --appeal: light-dark(#7150c2, #ab93f0);
  --planned: light-dark(#2a5fc9, #82aaf5);
  --ghost: light-dark(#8c8578, #8f897e);
}

html, body { background: var(--paper); }

main { display: grid; grid-template-columns: minmax(0, 1fr); gap: var(--gap-between); padding: 0.9rem var(--gutter) 3rem; }

.panel { min-width: 0; padding: 0.9rem 1rem; border: 1px solid var(--border); border-radius: var(--radius); background: var(--card); }
h2 { margin: 0; font: 700 1.15rem/1.3 var(--font-heading); }

.workspace { display: grid; grid-template-columns: minmax(0, 1fr) 19.5rem; gap: var(--gap-between); }

@media (max-width: 1100px) {
  .workspace { grid-template-columns: minmax(0, 1fr); }
}

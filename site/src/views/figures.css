.cards { position: relative; display: grid; grid-template-columns: repeat(5, minmax(0, 1fr)); gap: var(--gap-between); scroll-margin-top: 6rem; }

/* The hint takes no room, or the page would move under the click that takes the focus away. */
.cards:focus-visible::after { content: "← → pick a week"; position: absolute; top: -0.7rem; left: 50%; translate: -50%; padding: 0 0.5rem; border-radius: var(--radius); background: var(--primary); color: var(--primary-foreground); font-size: 0.78rem; }

article { padding: 0.7rem 0.85rem 0.5rem; }
h2 { font: 600 0.82rem var(--font-sans); color: var(--muted-foreground); }

.reading { display: flex; flex-wrap: wrap; align-items: baseline; column-gap: 0.3rem; margin: 0 0 0.25rem; }
.reading strong { font: 700 1.75rem/1.2 var(--font-heading); font-variant-numeric: tabular-nums; }
.reading span, .reading small { color: var(--muted-foreground); font-size: 0.76rem; }
.reading small { margin-left: auto; }

svg { display: block; width: 100%; overflow: visible; touch-action: pan-y; }
text { fill: var(--muted-foreground); font-size: 10.5px; }
.level { text-anchor: end; }
.year { text-anchor: middle; }
.before { fill: var(--muted); }
.grid { stroke: var(--border); }
polyline { fill: none; stroke-linejoin: round; }
polyline.yours { stroke: var(--fresh); stroke-width: 2.4; }
polyline.alone { stroke: var(--ghost); stroke-width: 1.4; stroke-dasharray: 3 3; }
polyline.planned { stroke: var(--planned); stroke-width: 1.8; }
path.change { fill: var(--foreground); }
circle.yours { fill: var(--fresh); }
circle.alone { fill: var(--ghost); }
circle.planned { fill: var(--planned); }

.ahead { display: flex; margin: 0.2rem 0 0; color: var(--planned); font-size: 0.76rem; white-space: pre; }
.ahead span { overflow: hidden; text-overflow: ellipsis; }

.key { display: flex; flex-wrap: wrap; gap: 0.1rem 1.1rem; margin: 0.4rem 0.2rem 0; color: var(--muted-foreground); font-size: 0.78rem; }
.key .note { margin-left: auto; }
.key .yours::before, .key .alone::before, .key .planned::before { content: ""; display: inline-block; width: 1.2rem; margin-right: 0.4rem; vertical-align: middle; }
.key .change::before { content: "▲"; margin-right: 0.3rem; color: var(--foreground); font-size: 0.6rem; }
.key .yours::before { border-top: 3px solid var(--fresh); }
.key .alone::before { border-top: 2px dashed var(--ghost); }
.key .planned::before { border-top: 2px solid var(--planned); }
.key .planned { min-width: 0; overflow-wrap: anywhere; }

@media (max-width: 1100px) {
  .cards { grid-template-columns: repeat(6, minmax(0, 1fr)); }
  article { grid-column: span 2; }
  article:nth-child(-n + 2) { grid-column: span 3; }
  .key .note { margin-left: 0; }
}

@media (min-width: 761px) and (max-width: 1100px) {
  article:nth-child(n + 3) text { font-size: 13px; }
}

/* A chart's labels shrink with it, so on a phone the charts go two abreast, and then one. */
@media (max-width: 760px) {
  .cards { grid-template-columns: repeat(2, minmax(0, 1fr)); }
  article, article:nth-child(-n + 2) { grid-column: auto; }
  text { font-size: 11.5px; }
}

@media (max-width: 600px) {
  .cards { grid-template-columns: minmax(0, 1fr); }
}

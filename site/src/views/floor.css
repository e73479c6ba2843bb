header { display: flex; flex-wrap: wrap; align-items: baseline; justify-content: space-between; gap: 0.2rem 1rem; }
h2 small { margin-left: 0.3rem; color: var(--muted-foreground); font: 400 0.78rem var(--font-sans); }

.fresh { --tone: var(--fresh); }
.repeated { --tone: var(--repeated); }
.on_appeal { --tone: var(--appeal); }
.warned { --tone: var(--expired); }

.legend { display: flex; flex-wrap: wrap; gap: 0.1rem 0.9rem; margin: 0; padding: 0; list-style: none; color: var(--muted-foreground); font-size: 0.78rem; }
.legend li { margin: 0; }
.legend li::before { content: ""; display: inline-block; width: 0.65rem; height: 0.65rem; margin-right: 0.3rem; border-radius: 50%; background: var(--tone); }
.legend b { color: var(--foreground); }

.floor { margin-top: 0.4rem; }
svg { display: block; width: 100%; }
.folded svg { max-width: 26rem; margin-inline: auto; }

.bay { fill: var(--muted); }
.onward { fill: none; stroke: var(--ghost); stroke-width: 2; stroke-linecap: round; stroke-linejoin: round; }
.name { fill: var(--foreground); font-size: 15px; font-weight: 600; }
.count { fill: var(--muted-foreground); font-size: 14px; text-anchor: end; }

.dot { fill: var(--tone); stroke: transparent; stroke-width: 2; cursor: pointer; }
.dot:hover { stroke: var(--foreground); }

.loop text { fill: var(--foreground); font-size: 14px; text-anchor: middle; }
.loop .beside { text-anchor: start; }
.folded .loop text { font-size: 16px; }
.loop.idle path { opacity: 0.3; }
.pipe { fill: none; stroke: var(--tone); }
.arrow { fill: var(--tone); }
.drift { fill: none; stroke: var(--card); stroke-dasharray: 1 17; stroke-linecap: round; }

@media (prefers-reduced-motion: no-preference) {
  .sliding .dot { transition: translate 420ms ease-in-out; }
  .playing .drift { animation: drift 600ms linear infinite; }
}

@keyframes drift {
  to { stroke-dashoffset: -18; }
}

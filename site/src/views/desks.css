/* The five columns line up with the piles above them. */
.desks { display: grid; grid-template-columns: repeat(5, minmax(0, 1fr)); }
.desks > div { padding: 0.15rem 5% 0; }

.desk { display: flex; flex-direction: column; align-items: start; }
.desk h3 { display: none; margin: 0; font: 600 0.95rem var(--font-sans); }
p { margin: 0; }

.people { display: flex; flex-wrap: wrap; gap: 1px; margin: 0 0 0.3rem; padding: 0; list-style: none; }
.people li { position: relative; display: grid; place-items: center; width: 1.3rem; height: 1.3rem; margin: 0; border: 1px solid var(--foreground); border-radius: 50%; font-size: 0.78rem; }
.people .settled { background: var(--foreground); color: var(--card); }
.people .learning { background: linear-gradient(to top, var(--ghost) 50%, transparent 50%); }
.people .training { border-style: dashed; }

.load { font-size: 0.92rem; font-weight: 600; }
.load.long { color: var(--expired); }
.rate { flex: 1; margin-bottom: 0.45rem; color: var(--muted-foreground); font-size: 0.78rem; }

.option { display: grid; padding-block: 0.25rem; text-align: start; }
.option small { color: var(--muted-foreground); font-size: 0.76rem; }

.lifetimes { color: var(--muted-foreground); font-size: 0.76rem; }
.lifetimes h3 { margin: 0 0 0.15rem; color: var(--foreground); font: 600 0.76rem/1.5 var(--font-sans); }
.lifetimes dl { display: block; margin: 0; }
.lifetimes dl div { display: flex; justify-content: space-between; gap: 0.3rem; }
.lifetimes dt, .lifetimes dd { margin: 0; color: inherit; font: inherit; white-space: nowrap; }
.lifetimes dt { overflow: hidden; text-overflow: ellipsis; }
.lifetimes b { color: var(--foreground); }

@media (max-width: 760px) {
  .desks { grid-template-columns: repeat(2, minmax(0, 1fr)); gap: 1rem; margin-top: 0.8rem; }
  .desks > div { padding: 0; }
  .desk h3 { display: block; margin-bottom: 0.3rem; }
  .lifetimes { grid-column: 1 / -1; order: 1; }
}

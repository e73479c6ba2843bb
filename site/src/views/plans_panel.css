.plans { display: grid; grid-template-columns: minmax(0, 1fr); gap: 0.6rem; padding-block: 0.45rem; outline: none; }
.plans:has(.side-by-side) { padding-bottom: 0.9rem; }

header { display: flex; flex-wrap: wrap; align-items: center; gap: 0.1rem 0.9rem; }
header p { flex: 1; margin: 0; color: var(--muted-foreground); font-size: 0.86rem; }
header b { color: var(--expired); }
h2 button { display: flex; align-items: center; gap: 0.3rem; min-height: 2rem; font: inherit; }

.side-by-side { display: grid; grid-template-columns: repeat(auto-fill, minmax(min(17rem, 100%), 1fr)); gap: var(--gap-between); }

article { display: flex; flex-direction: column; gap: 0.4rem; padding: 0.6rem 0.75rem; border: 1px solid var(--border); border-radius: var(--radius); overflow-wrap: anywhere; outline: none; }
h3 { margin: 0; font: 700 1.05rem/1.3 var(--font-heading); }
.about { margin: 0; color: var(--muted-foreground); font-size: 0.82rem; }

/* It keeps its room while it's being worked out, so that the buttons below don't move. */
.who-pays { min-height: 4lh; font-size: 0.86rem; line-height: 1.35; }
.who-pays p { margin: 0; }

ol { margin: 0; padding: 0; list-style: none; }
.cancel { margin-block: -0.2rem; }
footer { display: flex; gap: 0.3rem; margin-top: auto; }

@media (max-width: 600px) {
  h2 { flex: 1; }
  header p { flex-basis: 100%; order: 1; }
}

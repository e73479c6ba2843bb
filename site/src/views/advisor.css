aside {
  display: flex;
  flex-wrap: wrap;
  align-items: center;
  gap: 0.4rem 0.7rem;
  min-height: 2.7rem;
  padding: 0.35rem 1rem;
  border-radius: var(--radius);
  background: color-mix(in srgb, var(--fresh) 14%, var(--card));
  outline: none;
}

p { margin: 0; font-size: 0.92rem; }
.booked { font-weight: 600; }
button { border: 1px solid var(--primary); background: var(--card); color: var(--primary-text); }

@media (max-width: 900px) {
  aside { padding-block: 0.6rem; }
  p:not(.booked) { flex: 1 1 80%; }
}

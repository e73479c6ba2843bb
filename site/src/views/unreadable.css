.notices { padding-inline: var(--gutter); outline: none; }

.unreadable { display: flex; flex-wrap: wrap; align-items: center; gap: 0.4rem 0.7rem; margin-top: var(--gap-between); }
p { flex: 1 1 15rem; margin: 0; }

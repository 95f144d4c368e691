.resonances { gap: 0.6rem; }
.partners { display: grid; grid-template-columns: 1fr auto 1fr; align-items: center; gap: 0.6rem; }
.shared { max-height: 10.5rem; font-size: 0.92rem; }
.shared :global(td), .shared :global(th) { height: auto; padding: 0.25rem 0.45rem; white-space: nowrap; }
.shared :global(th) { background: var(--card); }
.shared :global(tr) { --row-background: var(--card); }
.shared :global(tr:has(:checked)) { --row-background: #3a3122; }
.choice input { margin: 0; }
.choice { display: flex; justify-content: space-between; align-items: center; gap: 0.45rem; cursor: pointer; }
.row:empty, .forecast:empty { display: none; }
.forecast { margin-top: -0.8rem; }
.caution { color: #ffb38a; }

.near-miss {
  display: flex;
  align-items: center;
  justify-content: space-between;
  gap: 0.6rem;
  padding-top: 0.6rem;
  border-top: 1px solid var(--border);
  font-size: 0.9rem;
}

.near-miss button { flex: none; }

/* The headings are the widest cells, so on a phone they give way. */
@media (max-width: 25rem) {
  .shared :global(td), .shared :global(th) { padding-inline: 0.2rem; }
  .shared :global(th) { font-size: 0.75rem; }
  .shared :global(th svg) { width: 0.75rem; margin-inline: -0.15rem; }
}

.toolbar { --gap: 0.4rem; }
.force { display: flex; align-self: center; align-items: center; gap: 0.5rem; margin-inline: 0.5rem; color: var(--muted-foreground); }
.force input { width: 5.5rem; }

@media (max-width: 40rem) {
  .segmented { flex-basis: 100%; }
  .segmented button { flex: 1; }
  .force { margin: 0; }
}

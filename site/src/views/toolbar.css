.toolbar { --gap: 0.4rem; }
.force { display: flex; align-self: center; align-items: center; gap: 0.5rem; margin-inline: 0.5rem; color: var(--muted-foreground); }
.force input { width: 5.5rem; }

@media (max-width: 40rem) {
  .segmented { flex-basis: 100%; }
  .segmented button { flex: auto; padding-inline: 0.3rem; }
  .force { margin: 0; }
  .force input { width: clamp(3.5rem, 100vw - 16.5rem, 5.5rem); }
}

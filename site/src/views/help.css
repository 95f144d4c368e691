.hint { color: #d9c9a8; font: italic 1.1rem/1.25 var(--font-heading); text-align: center; pointer-events: none; }
.help { width: min(38rem, 100vw - 2rem); }
h2 { outline: none; }

/* Where there's room, the hint lies over the foot of the bench. */
@media (min-width: 44rem) {
  .hint { position: relative; height: 1.4rem; margin: -2.4rem 0 0.45rem; }
}

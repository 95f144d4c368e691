@import "stet/look";

@palette { color: #e9b35f; gray: cool }

:root {
  --font-size: 14px;
  --spacing: 3.5px;
  --font-heading: "Iowan Old Style", "Palatino Linotype", Palatino, Georgia, serif;
}

/* The stage is as wide as it can be while the bench, the phrase and the keys still fit in the window. */
.app {
  display: grid;
  grid-template-columns: minmax(0, max(44rem, (100dvh - 16.6rem) / 0.6)) 23rem;
  justify-content: center;
  align-content: start;
  gap: 0.6rem 1.25rem;
  padding: 0.7rem 1.1rem;
}

.masthead { grid-column: 1 / -1; }
.stage, .panels, .panel { display: flex; flex-direction: column; gap: 0.55rem; min-width: 0; }

.panel { gap: 0.4rem; padding: 0.7rem 0.9rem; border: 1px solid var(--border); border-radius: 14px; background: var(--card); }
.panel h2 { font-size: 1.15rem; font-weight: 500; }

.strips { display: grid; grid-template-columns: repeat(auto-fit, minmax(min(19rem, 100%), 1fr)); gap: 0.6rem 1.25rem; }
.strip h2 { margin-bottom: 0.3rem; color: var(--muted-foreground); font: 0.85rem var(--font-sans); letter-spacing: 0; }

@media (max-width: 62rem) {
  .app { grid-template-columns: minmax(0, 1fr); padding: 0.6rem; }
}

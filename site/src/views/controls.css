.slider { display: grid; grid-template-columns: 6.3rem minmax(0, 1fr) 5.8rem; align-items: center; gap: 0.4rem; }
.slider > * { grid-area: auto; }
.slider > :first-child { color: var(--muted-foreground); }
.slider input { min-height: 0; height: 1.4rem; }
.reading { text-align: right; font-variant-numeric: tabular-nums; white-space: nowrap; }

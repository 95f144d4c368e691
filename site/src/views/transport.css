.transport { display: flex; flex-wrap: wrap; gap: 0.4rem 0.6rem; outline: none; }
.buttons { display: flex; gap: 0.15rem; }
.red { color: #ff6b6b; }
.lit { fill: currentColor; }

.bar {
  flex: 1 1 14rem;
  display: flex;
  align-items: center;
  gap: 0.6rem;
  min-height: 2rem;
  padding: 0 0.6rem;
  border-radius: 8px;
  background: #0d1016;
  color: var(--muted-foreground);
  font-size: 0.85rem;
}

.bar svg { flex: 1; width: 0; height: 1.8rem; overflow: visible; background: rgb(255 255 255 / 0.05); }
.touch { fill: currentColor; fill-opacity: 0.5; stroke: currentColor; stroke-width: 2; vector-effect: non-scaling-stroke; }
line { stroke: #f3dfb8; stroke-width: 1.5; vector-effect: non-scaling-stroke; }
.time { width: 5.8rem; text-align: right; font-variant-numeric: tabular-nums; white-space: nowrap; }

@media (max-width: 40rem) {
  .buttons { flex: 1 1 100%; }
  .buttons button { flex: 1 1 auto; flex-direction: column; gap: 0.1rem; padding: 0.3rem 0.2rem; font-size: 0.8rem; }
}

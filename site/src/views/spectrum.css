svg { width: 100%; border-radius: 8px; background: #0d1016; }
.scale { stroke: rgb(255 255 255 / 0.07); }
.bars { stroke-width: 1.8; stroke-linecap: round; }
text { fill: var(--muted-foreground); font-size: 9.5px; text-anchor: middle; }
circle { fill: #fff; }
circle.chosen { fill: #e9b35f; }

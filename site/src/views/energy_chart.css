svg { display: block; width: 100%; height: 5.4rem; border-radius: 8px; background: #0d1016; }
line { stroke: rgb(255 255 255 / 0.18); }
path { opacity: 0.85; }
text { fill: var(--muted-foreground); font-size: 12px; text-anchor: middle; }

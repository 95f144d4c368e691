.sand { stroke: #f2e6cc; stroke-width: 1.3; stroke-linecap: round; opacity: 0.5; }
.suggested { fill: none; stroke: #e9b35f; stroke-width: 2; }
.suggested path { stroke-dasharray: 1 8; stroke-linecap: round; opacity: 0.8; }

text {
  fill: #e9b35f;
  stroke: #10131a;
  stroke-width: 5;
  paint-order: stroke;
  font: italic 17px var(--font-heading);
  text-anchor: middle;
}

@media (max-width: 40rem) {
  text { font-size: 28px; }
}

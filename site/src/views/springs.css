.spring { color: #b9c2cf; }
.spring path { fill: none; stroke: currentColor; stroke-linejoin: round; }
.pin { fill: #10131a; stroke: currentColor; stroke-width: 2.5; }
.selected { color: #ffe3a6; }

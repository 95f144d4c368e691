.figure { filter: drop-shadow(0 8px 10px rgb(0 0 0 / 0.55)); }
.board { fill: #1b1512; stroke: #3a2c22; }
.wire { stroke: #cfd6df; stroke-width: 1.8; }
.rim { stroke: #9a7b47; stroke-width: 2; }
.groove { fill: none; stroke: rgb(230 190 120 / 0.13); }
.boss { stroke: rgb(230 190 120 / 0.3); }
.sheet { stroke: #7c8898; stroke-width: 1.5; }
.band { fill: #9a7b47; }

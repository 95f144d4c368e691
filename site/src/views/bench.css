.bench {
  position: relative;
  container-type: inline-size;
  aspect-ratio: 1000 / 600;
  border-radius: 14px;
  box-shadow: 0 0 0 1px var(--border);
  background:
    radial-gradient(rgb(255 255 255 / 0.06) 1px, transparent 1.5px) center / 26px 26px,
    radial-gradient(ellipse at 50% 35%, #191d27, #090b10 85%);
  user-select: none;
  -webkit-user-select: none;
}

svg { position: absolute; inset: 0; width: 100%; height: 100%; }
.surface { position: absolute; inset: 0; overflow: clip; }

/* The spare pixel is for rounding, which would let a finger on the very edge both play and scroll. */
.reach { position: absolute; translate: -50% -50%; box-sizing: content-box; padding: 1px; touch-action: none; }

.over-part { cursor: crosshair; }
.over-pin { cursor: grab; }
.aim { fill: rgb(255 255 255 / 0.1); stroke: rgb(255 255 255 / 0.7); stroke-width: 1.5; }
.keys-spot { fill: none; stroke: rgb(255 255 255 / 0.6); stroke-width: 1.5; stroke-dasharray: 2.5 3; }
.mark { fill: rgb(255 107 107 / 0.45); stroke: #fff; stroke-width: 2.5; }

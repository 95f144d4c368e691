/* On any bench, a name tag has to stay within `largest_tag` in rules/room.stet. */
.tag {
  position: absolute;
  translate: -50% 0;
  display: flex;
  align-items: center;
  gap: 0.5em;
  width: auto;
  min-height: 0;
  padding: 0.15em 0.7em;
  border: 1px solid rgb(255 255 255 / 0.12);
  border-radius: 1em;
  background: rgb(12 14 20 / 0.85);
  font-size: min(0.8rem, 2.25cqw);
  white-space: nowrap;
  cursor: grab;
  touch-action: none;
}

.tag[aria-pressed="true"] { border-color: currentColor; }

/* The mark takes no room, since a tag's size decides where new parts go. */
.soloed { background: color-mix(in srgb, currentColor 22%, #0c0e14); }
.solo-mark { position: absolute; top: -0.75em; left: -0.75em; display: flex; padding: 0.2em; border-radius: 50%; background: currentColor; }
.phones { width: 1.1em; height: 1.1em; color: #0c0e14; stroke-width: 2.5; }

.round { translate: -50% -50%; padding: 0.05em 0.5em; color: #ffe3a6; cursor: pointer; }
.note, .share { color: var(--muted-foreground); }
.share { width: 2.8em; text-align: right; font-variant-numeric: tabular-nums; }

@media (max-width: 40rem) {
  .tag { font-size: min(0.65rem, 2.85cqw); line-height: 1.3; }
  .note { display: none; }
}

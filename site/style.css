@import "stet/look";

@palette { color: #f5a83c; gray: cool }

:root {
  color-scheme: dark;
  --font-heading: "Iowan Old Style", "Palatino Linotype", Palatino, Georgia, "Liberation Serif", serif;
  --lamp: #ffc86e;
  --chalk: #f3f1ea;
  --panel: #151823;
  --edge: #292e3f;
}

body { background: #0b0c12 }

/* The stage is 960 pixels wide in a window of 1360, with the panel beside it. */
.night {
  display: grid;
  grid-template-columns: minmax(0, 1fr) 332px;
  gap: 16px 20px;
  align-items: start;
  max-width: 1360px;
  margin-inline: auto;
  padding: 20px 24px 40px;
}

.night > header { grid-column: 1 / -1 }

h1 { margin: 0; color: var(--lamp); font-size: 1.9rem }

#stage { display: block; width: 100%; height: auto; border-radius: 12px; background: #10131c }

.panel {
  display: flex;
  flex-direction: column;
  gap: 14px;
  align-self: stretch;
  padding: 20px;
  border: 1px solid var(--edge);
  border-radius: 12px;
  background: var(--panel);
}

#stage:focus { outline: none }
#stage.drawing { touch-action: none }

.panel h2, .panel p, .panel ul { margin: 0 }
.panel h2 { font-size: 1.5rem; line-height: 1.15 }

.hints { display: grid; gap: 8px; padding: 0; list-style: none; color: var(--muted-foreground) }
.hints b { color: var(--chalk) }

.tools { display: grid; grid-template-columns: 1fr 1fr; gap: 8px }
.readout, .keys { font-size: 0.85rem; font-variant-numeric: tabular-nums }

@media (max-width: 900px) {
  .night { grid-template-columns: minmax(0, 1fr); gap: 12px; padding: 12px 10px 32px }
  h1 { font-size: 1.45rem }
}

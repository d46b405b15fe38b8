@import "stet/look";

@palette { color: #1d5673; gray: warm }

:root {
  --font-chart: "Iowan Old Style", "Palatino Linotype", Palatino, "Liberation Serif", "Times New Roman", serif;
  --font-heading: var(--font-chart);
  --font-size: 14px;
  --radius: 6px;

  /* The chart is paper, so these stay the same in dark mode. */
  --paper: #f8f3e3;
  --ink: #232c33;
  --magenta: #a3357f;
  --plotted: #5b3bb5;
  --brass: #d9ae55;
}

.app {
  display: grid;
  grid-template: auto minmax(0, 1fr) / minmax(0, 1fr) 380px;
  height: 100dvh;
}

.table {
  display: grid;
  grid-template: minmax(0, 1fr) auto / minmax(0, 1fr);
  gap: 10px;
  padding: 12px;
  background:
    repeating-linear-gradient(179deg, #0000 0 5px, #0000000d 6px 7px, #0000 9px 17px, #ffffff06 19px 23px),
    radial-gradient(ellipse at 50% 30%, #70492c, #3c2617);
}

.toolbar {
  display: flex;
  flex-wrap: wrap;
  align-items: center;
  justify-content: center;
  gap: 6px;
  background: none;
  color: #f4eedd;
}

.toolbar label { margin-inline-start: 8px }

/* The zoom buttons hang below the chart, clear of its scales, and the toolbar leaves them room. */
.table .zoomable-buttons { inset-block: calc(100% + 10px) auto; inset-inline-end: 0 }
.table .toolbar { padding-inline-end: 112px }

.notebook {
  overflow-y: auto;
  padding: 8px 18px 20px;
  background: light-dark(#fbf8ee, #1b2125);
}

.notebook h2 { margin: 16px 0 0; font: 26px/1.1 var(--font-chart) }
.notebook .stack { --gap: 14px }
.notebook [role=tablist] { display: flex; justify-content: space-between; gap: 0 }
.notebook [role=tab] { gap: 1px; padding-inline: 1px }
.notebook .tick svg { width: 11px; height: 11px; stroke-width: 4 }

@media (max-width: 860px) {
  .app { display: block; height: auto }
  .table { padding: 6px }
}

/* A phone has no room for them beside the toolbar, so they go above it. */
@media (max-width: 480px) {
  .table .toolbar { padding: 38px 0 0 }
}

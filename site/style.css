@import "stet/look";

@palette { color: #1d5673; gray: warm }

:root {
  --font-chart: "Iowan Old Style", "Palatino Linotype", Palatino, "Liberation Serif", "Times New Roman", serif;
  --font-heading: var(--font-chart);
  --font-size: 14px;
  --radius: 6px;

  /* The chart is paper, so these stay the same in dark mode. */
  --paper: #f8f3e3;
  --ink: #232c33;
  --magenta: #a3357f;
}

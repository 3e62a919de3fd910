@import "stet/look";

@palette { color: #1673b8 }

/* The pictures keep these colors in dark mode too. */
:root {
  --ink: #22304d;
  --paper: #fffdf7;
  --grass: #5c9a6b;
  --real: #1b86d1;
  --yours: #ee7516;
  --impossible: #c2184b;
  --label-size: 14px;
  --font-heading: "Iowan Old Style", "Palatino Linotype", Palatino, Georgia, serif;
}

/* A scroll bar that came and went would move the chart under the pen. */
html { scrollbar-gutter: stable }

.real { --liquid: var(--real) }
.yours { --liquid: var(--yours) }

.sightline { stroke: var(--liquid); stroke-width: 1.5; stroke-dasharray: 4 4 }
.probe { stroke: var(--ink); stroke-width: 1; stroke-dasharray: 2 3 }

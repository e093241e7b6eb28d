.beads { display: block; width: auto; max-width: 100%; height: var(--beads-height, 1.6rem); fill: currentColor }
polyline { fill: none; stroke: currentColor; stroke-width: 1.5; opacity: 0.55 }

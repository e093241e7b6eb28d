.portrait { display: block; width: var(--portrait-size, 2rem); height: auto; flex: none; border-radius: 50%; background: color-mix(in srgb, var(--color) 28%, white) }

.figure-bruno { --skin: #eab48c; --hair: #3b2820 }
.figure-mira { --skin: #c98c5e; --hair: #241619 }
.figure-tomas { --skin: #f3c8a6; --hair: #b4602c }
.figure-odile { --skin: #efc3a8; --hair: #b9b3c2 }
.figure-kofi { --skin: #94603e; --hair: #1d1412 }

.skin { fill: var(--skin) }
.hair { fill: var(--hair) }
.mouth { fill: #5c1620 }
.shirt { fill: #fffaf0 }
.cloth { fill: var(--color) }
.straw { fill: #d5a850 }
.line, .eyes, .cheeks, .trim, .glasses { fill: none; stroke: #2b1a1e; stroke-width: 2; stroke-linecap: round }
.eyes { stroke-width: 4 }
.cheeks { stroke: #e2574c55; stroke-width: 8 }
.trim { stroke: var(--color); stroke-width: 5 }
.glasses { stroke: var(--deep); stroke-width: 1.5 }

.shadow { fill: #33232b22 }
.back { fill: #4d3540 }
.halo { fill: #ffdf9b; opacity: 0.14; transition: opacity 0.4s }
.target .halo { opacity: 0.9 }

.seller { translate: 0 91px; transition: translate 0.15s }
.singing .seller { translate: 0 86px }
.song { fill: none; stroke: #fff6e3; stroke-width: 3; stroke-linecap: round; opacity: 0; transition: opacity 0.15s }
.singing .song { opacity: 1 }

.stripe { fill: var(--color) }
.stripe.pale { fill: #fff6e3 }
.scallop { filter: brightness(0.92) }

.shutter { fill: #b39a8c; transform-origin: 0 30px; transition: scale 1s ease-in-out }
.shutter path { stroke: #987f74; stroke-width: 2 }
.open .shutter { scale: 1 0 }

.posts { stroke: #7b4f35; stroke-width: 5 }
.counter { fill: #b57c4f }
.ledge { fill: #7b4f35 }
.plate { fill: #fff6e3 }
.target .plate { fill: var(--deep) }

text { fill: var(--deep); font-weight: 700; text-anchor: middle }
.name { font-family: var(--font-heading); font-size: 19px }
.target .name { fill: white }
.yours { fill: var(--ink); font-size: 14px }

.ware { fill: var(--color); stroke: var(--deep) }
.leaf { fill: none; stroke: #17572f; stroke-width: 1.8; stroke-linecap: round }
.fish { fill: #cfe3ee }

@media (max-width: 40rem) {
  .name { font-size: 24px }
  .yours { font-size: 22px }
}

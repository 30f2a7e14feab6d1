.head, .figure { stroke: var(--ink); stroke-width: 1.2; stroke-linejoin: round; stroke-linecap: round }
.eyes { stroke-width: 2.8 }
.mouth { fill: none; stroke-width: 1.6 }
.legs { fill: none; stroke-width: 3.4 }
.portrait { width: var(--portrait, 1.75rem); height: auto; flex: none }
.clover { fill: #36a852; stroke: #14532d; stroke-width: 1; stroke-linejoin: round }

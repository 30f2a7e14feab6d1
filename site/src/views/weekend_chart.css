.weekday { font: 700 17px var(--font-heading); text-anchor: middle; fill: var(--ink) }
.daylight { fill: #f3eee3 }
.stint { fill: #ffe58a; stroke: #e0b93a }
.pass { stroke: #e0b93a; stroke-width: 2 }
.zero { stroke: var(--faint-ink); stroke-dasharray: 2 4; opacity: 0.6 }
.joy-line { fill: none; stroke-width: 3; stroke-linecap: round; stroke-linejoin: round }
.amount { font-size: 13px; font-weight: 700; text-anchor: middle; fill: var(--faint-ink) }
.glad { fill: var(--good) }
.glum { fill: var(--bad) }

.town { display: block; width: 100%; border-radius: 14px; text-anchor: middle; user-select: none }

.board { fill: var(--ink); stroke: var(--paper); stroke-width: 1.5 }
.sign text { fill: var(--paper); font: 700 16px var(--font-heading) }

.resident { transition: translate 0.8s ease-in-out }
.shadow { fill: #0002 }
.name { font-size: 13px; font-weight: 700; fill: var(--ink); stroke: var(--paper); stroke-width: 4; stroke-linejoin: round; paint-order: stroke }
.lucky .name { stroke: var(--gold) }
.glow { fill: #ffdf5ecc; stroke: #fff2a888; stroke-width: 12; opacity: 0; transition: opacity 0.5s; pointer-events: none }
.lucky .glow { opacity: 1 }
.held { animation: receive 0.7s ease-out }
@keyframes receive { from { scale: 3.5; rotate: -200deg; opacity: 0 } }

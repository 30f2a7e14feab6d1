.town { display: block; width: 100%; border-radius: 14px; text-anchor: middle; user-select: none }

.board { fill: var(--ink); stroke: var(--paper); stroke-width: 1.5 }
.sign text { fill: var(--paper); font: 700 16px var(--font-heading) }

.resident { transition: translate 0.8s ease-in-out }
.shadow { fill: #0002 }
.name { font-size: 13px; font-weight: 700; fill: var(--ink); stroke: var(--paper); stroke-width: 4; stroke-linejoin: round; paint-order: stroke }
.lucky .name { stroke: var(--gold) }
.glow { fill: #ffdf5ecc; stroke: #fff2a888; stroke-width: 12; opacity: 0; transition: opacity 0.5s; pointer-events: none }
.lucky .glow { opacity: 1 }
.held { animation: receive 0.7s ease-out }
@keyframes receive { from { scale: 3.5; rotate: -200deg; opacity: 0 } }

.in-reach { cursor: pointer }
.in-reach:hover .board { fill: var(--good) }
.body { transition: scale 0.15s }
.in-reach:hover .body { scale: 1.12 }

.fresh-joy { font-size: 18px; font-weight: 700; stroke: #fff; stroke-width: 5; stroke-linejoin: round; paint-order: stroke }
.cheering { animation: cheer 0.25s ease-out 0.5s 6 alternate }
.cheering .fresh-joy { fill: var(--good) }
.reeling { animation: reel 0.5s ease-in-out 0.5s 3 }
.reeling .fresh-joy { fill: var(--bad) }
@keyframes cheer { to { translate: 0 -12px } }
@keyframes reel { 25% { rotate: -9deg } 75% { rotate: 9deg } }

.bubble { font-size: 11.5px; color: var(--ink); animation: think 0.35s ease-out }
.balloon { fill: #fff; stroke: var(--ink); stroke-width: 1.2 }
.due { fill: var(--ink); font-weight: 700 }
.odds { fill: var(--bad) }
.lucky .balloon { fill: var(--gold) }
.lucky .odds { fill: #14532d }
@keyframes think { from { scale: 0.4; opacity: 0 } }

/* The map is drawn small on a phone, so its signs grow, and its names give way to the faces. */
@media (max-width: 40rem) {
  .sign > * { scale: 1.7 }
  .name { display: none }
  .body { scale: 1.25 }
}

.followers { --portrait: 1.4rem; display: flex; flex-wrap: wrap; justify-content: center; align-items: center; gap: 0.35rem; font-size: 0.85rem }
.followers [aria-pressed=true] { background: var(--gold); color: var(--ink) }

.band.bakery { fill: #fcebd9 }
.band.playhouse { fill: #f9e6ea }
.band.green { fill: #e9f3da }
.band.inn { fill: #efe9f3 }
.band.harbor { fill: #e0f0f3 }
.place { font: 700 15px var(--font-heading); text-anchor: middle; fill: var(--faint-ink) }

.lives { animation: unroll 3s linear }
.lives > g { transition: opacity 0.25s }
.faded { opacity: 0.13 }
@keyframes unroll { from { clip-path: inset(0 100% 0 0) } to { clip-path: inset(0) } }

.luck { fill: none; stroke: var(--gold); stroke-width: 12; stroke-linecap: round; stroke-linejoin: round }
.halo { stroke-width: 29; opacity: 0.5 }
.thread { fill: none; stroke-width: 3.2; stroke-linecap: round }
.untouched { stroke-width: 1.5; opacity: 0.55 }

.span rect { fill: currentColor; stroke: currentColor; stroke-width: 1.8 }
.caption { font-size: 12px; font-weight: 700; text-anchor: middle; fill: var(--ink); pointer-events: none }
.own-idea rect { fill: #fff }
.plate { fill: var(--paper) }
.seal { stroke: var(--paper); stroke-width: 1.5 }
.seal.guaranteed { fill: var(--gold); stroke: var(--deep-gold) }
.seal.won_on_the_die { fill: var(--good) }
.seal.flopped { fill: var(--bad) }
.mark { fill: none; stroke: #fff; stroke-width: 2.4; stroke-linecap: round; stroke-linejoin: round }
.clasp { fill: var(--gold); stroke: var(--deep-gold); stroke-width: 1.2 }

.ripple { color: var(--good) }
.ripple.flopped { color: var(--bad) }
.ripple.sheltered { color: var(--deep-gold) }
.ripple path, .dotted { stroke: currentColor; stroke-width: 1.8; stroke-dasharray: 0 5; stroke-linecap: round }
.ripple circle { fill: #fff; stroke: currentColor }
.ripple text { font-size: 12px; font-weight: 700; text-anchor: middle; fill: currentColor }
.umbrella { fill: none; stroke: var(--deep-gold); stroke-width: 1.3; stroke-linecap: round; stroke-linejoin: round }
.umbrella circle { fill: #fff }
.canopy { fill: var(--gold) }

.sample { fill: #fff; stroke: var(--faint-ink); stroke-width: 1.8 }
.filled { fill: var(--faint-ink) }

:global(.chart) { padding: 0.7rem 0.85rem; background: var(--paper); border: 1px solid var(--rule); border-radius: 14px }
.followers { --portrait: 1.4rem; display: flex; flex-wrap: wrap; justify-content: center; align-items: center; gap: 0.35rem; font-size: 0.85rem }
.followers [aria-pressed=true] { background: var(--gold); color: var(--ink) }

/* The smallest words are 12 of at most 1323 across, so at this width they're over 10 pixels. */
.scroller { overflow-x: auto }
.scroller > :global(.zoomable) { min-width: 1120px }

.weave { display: block; width: 100%; background: var(--paper) }
.band.bakery { fill: #fcebd9 }
.band.playhouse { fill: #f9e6ea }
.band.green { fill: #e9f3da }
.band.inn { fill: #efe9f3 }
.band.harbor { fill: #e0f0f3 }
.place { font: 700 15px var(--font-heading); text-anchor: middle; fill: var(--faint-ink) }
.weave :global(.hour) { font-size: 13px; text-anchor: middle; fill: var(--faint-ink) }
.weave :global(.tick) { stroke: var(--paper); stroke-width: 1.5 }

.lives { animation: unroll 3s linear }
.lives > g { transition: opacity 0.25s }
.faded { opacity: 0.13 }
@keyframes unroll { from { clip-path: inset(0 100% 0 0) } to { clip-path: inset(0) } }

.luck { fill: none; stroke: var(--gold); stroke-width: 12; stroke-linecap: round; stroke-linejoin: round }
.halo { stroke-width: 29; opacity: 0.5 }
.thread { fill: none; stroke-width: 3.2; stroke-linecap: round }
.untouched { stroke-width: 1.5; opacity: 0.55 }
.weave :global(.who) { font-size: 13px; font-weight: 700; fill: var(--ink) }

.span rect { fill: currentColor; stroke: currentColor; stroke-width: 1.8 }
.caption { font-size: 12px; font-weight: 700; text-anchor: middle; fill: var(--ink); pointer-events: none }
.own-idea rect { fill: #fff }
.plate { fill: var(--paper) }
.seal { stroke: var(--paper); stroke-width: 1.5 }
.seal.guaranteed { fill: var(--gold); stroke: var(--deep-gold) }
.seal.won_on_the_die { fill: var(--good) }
.seal.flopped { fill: var(--bad) }
.mark { fill: none; stroke: #fff; stroke-width: 2.4; stroke-linecap: round; stroke-linejoin: round }
.clasp { fill: var(--gold); stroke: var(--deep-gold); stroke-width: 1.2 }

.ripple { color: var(--good) }
.ripple.flopped { color: var(--bad) }
.ripple.sheltered { color: var(--deep-gold) }
.ripple path, .dotted { stroke: currentColor; stroke-width: 1.8; stroke-dasharray: 0 5; stroke-linecap: round }
.ripple circle { fill: #fff; stroke: currentColor }
.ripple text { font-size: 12px; font-weight: 700; text-anchor: middle; fill: currentColor }
.umbrella { fill: none; stroke: var(--deep-gold); stroke-width: 1.3; stroke-linecap: round; stroke-linejoin: round }
.umbrella circle { fill: #fff }
.canopy { fill: var(--gold) }

:global(.legend) { display: flex; flex-wrap: wrap; justify-content: center; gap: 0.2rem 1.1rem; padding: 0; list-style: none; font-size: 0.82rem }
:global(.legend) li { display: flex; align-items: center; gap: 0.2rem; margin: 0 }
:global(.legend) svg { width: 1.8rem; height: 1.35rem }
.sample { fill: #fff; stroke: var(--faint-ink); stroke-width: 1.8 }
.filled { fill: var(--faint-ink) }

@media (max-width: 40rem) {
  :global(.chart) { padding-inline: 0.2rem }
}

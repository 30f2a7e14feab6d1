:global(.chart) { padding: 0.7rem 0.85rem; background: var(--paper); border: 1px solid var(--rule); border-radius: 14px }

/* The smallest words are 12 of at most 1323 across, so at this width they're over 10 pixels. */
.scroller { overflow-x: auto }
.scroller > :global(.zoomable) { min-width: 1120px }

.weave { display: block; width: 100%; background: var(--paper) }
.weave :global(.hour) { font-size: 13px; text-anchor: middle; fill: var(--faint-ink) }
.weave :global(.tick) { stroke: var(--paper); stroke-width: 1.5 }
.weave :global(.who) { font-size: 13px; font-weight: 700; fill: var(--ink) }

:global(.legend) { display: flex; flex-wrap: wrap; justify-content: center; gap: 0.2rem 1.1rem; padding: 0; list-style: none; font-size: 0.82rem }
:global(.legend) li { display: flex; align-items: center; gap: 0.2rem; margin: 0 }
:global(.legend) svg { width: 1.8rem; height: 1.35rem }

@media (max-width: 40rem) {
  :global(.chart) { padding-inline: 0.2rem }
}

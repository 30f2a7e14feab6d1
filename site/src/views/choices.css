.choices { display: grid; grid-template-columns: minmax(0, 1fr); gap: 5px; align-content: start; padding: 0 0.85rem 0.85rem; background: var(--paper); border: 1px solid var(--rule); border-radius: 14px; overflow: hidden; outline: none }

.identity { --portrait: 3.2rem; display: flex; align-items: center; gap: 0.6rem; margin-inline: -0.85rem; padding: 0.5rem 0.5rem 0.5rem 0.85rem; background: linear-gradient(110deg, var(--gold), var(--pale-gold)); animation: become 0.5s ease-out }
.identity div { flex: 1 }
h2 { font-size: 1.3rem; line-height: 1.2 }
p { font-size: 0.82rem; line-height: 1.35 }
@keyframes become { from { opacity: 0; translate: 2rem 0 } }

h3 { display: flex; justify-content: space-between; align-items: baseline; margin-top: 0.4rem; font-size: 1.05rem }
h3 small { font: 0.75rem var(--font-sans); letter-spacing: 0; color: var(--faint-ink) }

.choice { display: flex; justify-content: start; align-items: center; gap: 0.55rem; width: 100%; height: auto; padding: 0.25rem 0.55rem; background: #fff; color: var(--ink); border: 1px solid #b9a988; box-shadow: 0 2px 0 #dccfb2; text-align: start; white-space: normal; cursor: pointer }
.choice:disabled { opacity: 1; background: none; color: var(--faint-ink); border: 1px dashed var(--rule); box-shadow: none; cursor: default }
.lines { display: grid; flex: 1; line-height: 1.25 }
.lines strong { font-size: 0.9rem }
.choice:disabled strong { font-weight: 400 }
.lines small { font-size: 0.76rem; font-weight: 400; color: var(--faint-ink) }

.emblem { display: grid; justify-items: center; gap: 2px; width: 3rem; padding: 0.3rem 0 0.2rem; border-radius: 8px; font-size: 0.66rem; line-height: 1.1; color: var(--ink) }
.emblem :global(svg) { width: 1.3rem; height: 1.3rem }
.modest { background: #dcefcf }
.bold { background: #ffdcae }
.wild { background: #f6c9dc }
.choice:disabled .emblem { opacity: 0.55 }
.venture:enabled .standing { color: var(--good); font-weight: 700 }

/* The height is held so that the buttons below stay under the pointer from hour to hour. */
.handshakes { display: grid; gap: 0.4rem; align-content: start; min-height: 5.4rem }
.hands { display: grid; grid-template-columns: repeat(auto-fit, minmax(7.6rem, 1fr)); gap: 5px }
.hand { gap: 0.25rem; padding-inline: 0.3rem }
.wordy { grid-column: 1 / -1 }
.prospects { color: var(--deep-gold) }

.destination { min-height: 2.4rem }
.destination.here:enabled { background: var(--ink); color: var(--paper); border-color: var(--ink) }
.lines .urgent { color: var(--bad); font-weight: 700 }
.here .urgent { color: var(--gold) }
.company { --portrait: 1.6rem; display: flex; flex-wrap: wrap; justify-content: end; max-width: 50%; border-radius: 1rem }
.here .company:not(:empty) { padding-inline: 0.3rem; background: var(--pale-gold) }

@media (hover: hover) {
  .choice:hover:enabled { background: var(--pale-gold); border-color: var(--deep-gold) }
  .destination.here:hover:enabled { background: #52425d }
}

.masthead { display: flex; flex-wrap: wrap; align-items: center; gap: 0.2rem 1.5rem; margin-bottom: 0.7rem }
h1 { display: flex; align-items: center; gap: 0.5rem; margin-right: auto; font-size: 1.75rem }
h1 svg { width: 1.1em; height: 1.1em }
.gauge { color: var(--faint-ink); font-size: 0.85rem }
.gauge b { margin-right: 0.15rem; color: var(--ink); font: 700 1.4rem var(--font-heading) }

.weekend-scores { display: grid; grid-template-columns: repeat(4, minmax(0, 1fr)); gap: 0.3rem; margin-bottom: 0.6rem; padding: 0; list-style: none }
.weekend-scores li { margin: 0; padding: 0.1rem 0.3rem; background: var(--paper); border: 1px solid var(--rule); border-radius: 10px; font-size: 0.85rem; text-align: center }
.weekend-scores [aria-current] { background: var(--pale-gold); border-color: #e0b93a }

.daytime { display: grid; grid-template: auto 1fr / minmax(0, 1fr) 26rem; gap: 0.7rem 1rem; align-items: start }
.stage { display: grid; gap: 0.6rem }
.controls { grid-area: 1 / 2 / 3 }

@media (max-width: 62rem) {
  .daytime { grid-template: none / minmax(0, 1fr) }
  .controls { grid-area: auto }
}

@media (max-width: 40rem) {
  .masthead { justify-content: space-between; gap: 0.1rem 0.5rem; scroll-margin-top: 1rem }
  h1 { width: 100%; font-size: 1.5rem }
  .gauge { display: grid; font-size: 0.75rem; line-height: 1 }
  .gauge b { font-size: 1.2rem }
  .weekend-scores li { display: grid; line-height: 1.2 }
}

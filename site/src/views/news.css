.news { display: grid; gap: 0.3rem; align-content: center; min-height: 4.2rem }
.lull { padding-inline: 0.3rem; font: 1.1rem / 1.3 var(--font-heading) }
.gossip, .hint { padding-inline: 0.3rem; font: italic 1rem / 1.25 var(--font-heading); color: var(--faint-ink) }

.outcomes { display: grid; grid-template-columns: repeat(auto-fit, minmax(17rem, 1fr)); gap: 0.5rem }
.outcomes:empty { display: none }
.outcome { display: flex; align-items: center; gap: 0.7rem; padding: 0.45rem 0.75rem; border: 1px solid; border-radius: 12px }
.outcome svg { width: 2.4rem; height: 2.4rem; flex: none; animation: tumble 0.7s ease-out }
.guaranteed { background: var(--pale-gold); border-color: #e0b93a }
.won_on_the_die { background: #e6f4dc; border-color: #94c283 }
.flopped { background: #fbe3dd; border-color: #e3a196 }
.ending { font: 1.08rem / 1.2 var(--font-heading) }
.reckoning { margin-top: 0.15rem; font-size: 0.78rem; color: var(--faint-ink) }
.reckoning b { color: var(--good); white-space: nowrap }
.flopped b { color: var(--bad) }

.die { fill: #fff; stroke: var(--ink); stroke-width: 1.2 }
.pips { stroke: var(--ink); stroke-width: 4.4; stroke-linecap: round }
@keyframes tumble { from { rotate: -400deg; scale: 0.2 } }

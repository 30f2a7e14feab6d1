.bedtime { --portrait: 6rem; display: grid; justify-items: center; gap: 0.8rem; padding: 3rem 1.5rem; background: linear-gradient(#151a45, #383b7d); color: var(--paper); border-radius: 14px; text-align: center }
.bedtime :global(.portrait) { padding: 0.7rem; background: var(--gold); border-radius: 50%; box-shadow: 0 0 2rem #ffd54a99; overflow: visible }
.bedtime h2 { font-size: 1.5rem; outline: none }
.bedtime .primary { background: var(--gold); color: var(--ink) }
.kindness { display: grid; place-items: center; min-height: 2.75rem }
.back { justify-self: start }

:global(.evening) { display: grid; grid-template-columns: minmax(0, 1fr); gap: 0.8rem }
.verdict { display: flex; flex-wrap: wrap; justify-content: space-between; align-items: center; gap: 0.7rem 1.5rem; padding: 0.8rem 1.2rem; background: linear-gradient(110deg, #151a45, #383b7d); color: var(--paper); border-radius: 14px }
.verdict h2 { font-size: 1.7rem; line-height: 1.2; color: var(--gold); outline: none; scroll-margin-top: 12rem }
.summary, .best { font-size: 0.88rem }
.summary :global(b) { display: block }
.tomorrow { display: flex; flex-wrap: wrap; gap: 0.5rem }
.tomorrow button, .bedtime button:not(.primary) { background: #ffffff26; color: var(--paper) }
.tomorrow button:hover, .bedtime button:not(.primary):hover { background: #ffffff40 }
.onward { background: var(--gold); color: var(--ink); font-weight: 700 }

:global(.epilogues) { display: grid; grid-template-columns: repeat(auto-fit, minmax(16.5rem, 1fr)); gap: 0.7rem }
.epilogue { --portrait: 2.6rem; display: grid; gap: 0.5rem; align-content: start; padding: 0.6rem 0.85rem 0.85rem; background: var(--paper); border: 1px solid var(--rule); border-top-width: 4px; border-radius: 12px }
.epilogue header { display: flex; align-items: center; gap: 0.5rem; line-height: 1.1 }
.epilogue header div { flex: 1 }
.epilogue h3 { font-size: 1.2rem; line-height: 1.1 }
.epilogue small { color: var(--faint-ink) }
.epilogue :global(p) { font: 1rem / 1.25 var(--font-heading) }
.epilogue b { font: 700 0.78rem var(--font-sans); color: var(--good) }
.epilogue .flopped { color: var(--bad) }
.epilogue .sheltered { color: var(--deep-gold) }

.bedtime { --portrait: 6rem; display: grid; justify-items: center; gap: 0.8rem; padding: 3rem 1.5rem; background: linear-gradient(#151a45, #383b7d); color: var(--paper); border-radius: 14px; text-align: center }
.bedtime :global(.portrait) { padding: 0.7rem; background: var(--gold); border-radius: 50%; box-shadow: 0 0 2rem #ffd54a99; overflow: visible }
.bedtime h2 { font-size: 1.5rem; outline: none }
.bedtime .primary { background: var(--gold); color: var(--ink) }
.bedtime button:not(.primary) { background: #ffffff26; color: var(--paper) }
.bedtime button:not(.primary):hover { background: #ffffff40 }
.kindness { display: grid; place-items: center; min-height: 2.75rem }

:global(.epilogues) { display: grid; grid-template-columns: repeat(auto-fit, minmax(16.5rem, 1fr)); gap: 0.7rem }
.epilogue { --portrait: 2.6rem; display: grid; gap: 0.5rem; align-content: start; padding: 0.6rem 0.85rem 0.85rem; background: var(--paper); border: 1px solid var(--rule); border-top-width: 4px; border-radius: 12px }
.epilogue header { display: flex; align-items: center; gap: 0.5rem; line-height: 1.1 }
.epilogue header div { flex: 1 }
.epilogue h3 { font-size: 1.2rem; line-height: 1.1 }
.epilogue small { color: var(--faint-ink) }
.epilogue :global(p) { font: 1rem / 1.25 var(--font-heading) }

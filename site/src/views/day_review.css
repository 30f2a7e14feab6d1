:global(.epilogue) b { font: 700 0.78rem var(--font-sans); color: var(--good) }
:global(.epilogue) .flopped { color: var(--bad) }
:global(.epilogue) .sheltered { color: var(--deep-gold) }

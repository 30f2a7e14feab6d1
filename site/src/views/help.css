.help { width: min(38rem, 100% - 1.5rem); max-width: none; background: var(--paper); color: var(--ink) }
h2 { font-size: 1.5rem; outline: none }
h3 { margin-top: 1rem; font-size: 1.2rem }
p, .risks, .primary { margin-top: 0.7rem }
p { font-size: 0.92rem; line-height: 1.4; color: inherit }
.risks { display: grid; grid-template-columns: repeat(3, 1fr); gap: 0.4rem; padding: 0; list-style: none }
.risks li { display: grid; margin: 0; padding: 0.5rem 0.2rem; background: var(--pale-gold); border-radius: 10px; font-size: 0.8rem; text-align: center }
.risks b { font: 700 1.1rem var(--font-heading); text-transform: capitalize }

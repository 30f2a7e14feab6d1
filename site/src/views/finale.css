.travels { display: grid; gap: 0.4rem; padding: 0.7rem 0.85rem; background: var(--pale-gold); border: 1px solid #e0b93a; border-radius: 12px }
.travels h3 { font-size: 1.2rem }
.travels p, .headline { font: 1rem / 1.25 var(--font-heading) }

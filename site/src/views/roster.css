.roster { display: grid; grid-template-columns: repeat(4, minmax(0, 1fr)); gap: 0.45rem; padding: 0; list-style: none }
.townsperson { display: grid; grid-template-rows: auto auto 1fr auto; gap: 0.15rem; margin: 0; padding: 0.3rem 0.55rem 0.4rem; background: var(--paper); border: 1px solid var(--rule); border-radius: 12px; transition: background-color 0.4s }
.holder { background: var(--pale-gold); border-color: #e0b93a }
header, footer { display: flex; align-items: center; gap: 0.25rem }
strong { flex: 1; font-size: 0.88rem }
.whereabouts { font-size: 0.75rem; line-height: 1.1; color: var(--faint-ink) }
.doing { min-height: 2.5em; font-size: 0.78rem; line-height: 1.25 }
.nerve { margin-left: auto; font-size: 0.75rem; color: var(--faint-ink) }

.joy { padding: 0.05rem 0.45rem; border-radius: 1rem; background: #0000000d; color: var(--faint-ink); font-size: 0.75rem; font-weight: 700; white-space: nowrap }
.glad { background: var(--good); color: #fff }
.glum { background: var(--bad); color: #fff }

.tokens { gap: 0.25rem; height: auto; min-height: 0; padding: 0; border-radius: 1rem }
.ventures { display: grid; gap: 0.4rem; max-width: 17rem; padding: 0.3rem; list-style: none; font-size: 0.82rem; line-height: 1.3 }
.ventures li { display: grid; grid-template-columns: auto 1fr; gap: 0.5rem; margin: 0 }

.token { display: grid; place-items: center; width: 1.45rem; height: 1.45rem; border: 1px solid var(--rule); border-radius: 50%; color: var(--faint-ink) }
.token :global(svg) { width: 0.9rem; height: 0.9rem }
.token.done { background: var(--faint-ink); color: #fff }
[data-fate=underway] { background: #fff; border: 1.5px dashed var(--ink); color: var(--ink) }
[data-fate=guaranteed] { background: var(--gold); color: var(--ink) }
[data-fate=won_on_the_die] { background: var(--good); color: #fff }
[data-fate=flopped] { background: var(--bad); color: #fff }

@media (max-width: 46rem), (62rem < width < 72rem) {
  .roster { grid-template-columns: repeat(2, minmax(0, 1fr)) }
}

/* On the narrowest phones, a long name and its joy don't fit on one line. */
@media (max-width: 22rem) {
  header, footer { flex-wrap: wrap }
}

/* Each screen that has a verdict is laid out by this. */
:global(.evening) { display: grid; grid-template-columns: minmax(0, 1fr); gap: 0.8rem }

.verdict { display: flex; flex-wrap: wrap; justify-content: space-between; align-items: center; gap: 0.7rem 1.5rem; padding: 0.8rem 1.2rem; background: linear-gradient(110deg, #151a45, #383b7d); color: var(--paper); border-radius: 14px }
.verdict h2 { font-size: 1.7rem; line-height: 1.2; color: var(--gold); outline: none; scroll-margin-top: 12rem }
.summary, .best { font-size: 0.88rem }
.summary :global(b) { display: block }
.what-next { display: flex; flex-wrap: wrap; gap: 0.5rem }
.what-next button { background: #ffffff26; color: var(--paper) }
.what-next button:hover { background: #ffffff40 }
.onward { background: var(--gold); color: var(--ink); font-weight: 700 }

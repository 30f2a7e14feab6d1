@import "stet/look";

@palette { color: #23744a; gray: warm }

:root {
  --ink: #33283a;
  --faint-ink: #6b6070;
  --paper: #fffcf4;
  --rule: #e4d8bf;
  --gold: #ffd54a;
  --pale-gold: #fff2c2;
  --deep-gold: #855c00;
  --good: #1f7a45;
  --bad: #b9362f;
  --radius: 10px;
  --font-heading: "Iowan Old Style", "Palatino Linotype", Palatino, Georgia, "Times New Roman", serif;
  --font-sans: -apple-system, "Segoe UI", Roboto, Helvetica, Arial, sans-serif;
}

html, body, .page { background: #f7efdc; color: var(--ink) }
h1, h2, h3, p, ul, ol { margin: 0 }
h1, h2, h3 { font-family: var(--font-heading); letter-spacing: 0 }

.page { max-width: 84rem; margin-inline: auto; padding: 0.75rem 1.25rem 2rem }

@media (max-width: 40rem) {
  .page { padding-inline: 0.6rem }
}

@media (prefers-reduced-motion: reduce) {
  * { animation: none !important; transition: none !important }
}

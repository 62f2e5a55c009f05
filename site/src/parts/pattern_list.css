.patterns { display: grid; grid-template-columns: repeat(auto-fill, minmax(min(16rem, 100%), 1fr)); gap: 1rem; padding: 0; list-style: none }
.pattern { margin: 0; padding: 1rem 1.25rem; border: 1px solid var(--border); border-radius: var(--radius); background: var(--card); break-inside: avoid }
h3 { margin: 0; font: 600 1.3rem var(--font-heading) }
p { margin: 0.25rem 0 0; font-size: 0.9rem }
.when { color: var(--muted-foreground) }
.count b { font: 600 1.6rem var(--font-heading); color: var(--noise) }
.evidence { display: flex; flex-wrap: wrap; gap: 0.1rem 0.75rem; margin-top: 0.6rem; font-size: 0.85rem }

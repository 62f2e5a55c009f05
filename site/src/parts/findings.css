.findings { display: grid; grid-template-columns: minmax(0, 1fr); gap: 1.25rem }
.findings > :global(*) { margin-block: 0 }
h3, h4, p, dl, dd { margin: 0; max-width: none }

.verdict { padding: 1.1rem 1.4rem; border-radius: var(--radius); background: var(--secondary) }
.verdict h3 { font: 600 1.6rem/1.25 var(--font-heading); margin-bottom: 0.25rem }
.broken { background: var(--destructive-soft) }
.broken h3 { color: var(--destructive) }
.kept { background: var(--success-soft) }
.kept h3 { color: var(--success) }
header { display: flex; flex-wrap: wrap; align-items: start; gap: 0.5rem 1rem; margin: 0; break-inside: avoid; break-after: avoid }
.terms { flex: 1 1 18rem; min-width: 0 }
.terms b { display: block; font: 600 1.3rem/1.3 var(--font-heading) }
q { display: block; margin-top: 0.25rem; font: italic 1.15rem/1.35 var(--font-heading); white-space: pre-wrap; overflow-wrap: anywhere }
.uncovered { padding: 0.6rem 1rem; border-inline-start: 4px solid var(--noise); break-inside: avoid }

.periods { display: grid; grid-template-columns: repeat(auto-fit, minmax(min(17rem, 100%), 1fr)); gap: 1rem }
.period { padding: 1rem 1.25rem; border: 1px solid var(--border); border-radius: var(--radius); background: var(--card); break-inside: avoid }
.figure { margin-bottom: 0.5rem; font-size: 0.9rem }
.figure b { font: 600 2.2rem var(--font-heading) }
dl { display: grid; grid-template-columns: 1fr auto; gap: 0.2rem 1rem; font-size: 0.9rem }
dt { margin: 0; color: var(--muted-foreground); font-weight: 400 }
dd { text-align: end; font-variant-numeric: tabular-nums }

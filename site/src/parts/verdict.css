.findings { display: grid; grid-template-columns: minmax(0, 1fr); gap: 1.25rem }
.findings > :global(*) { margin-block: 0 }
h3, h4, p, dl, dd, figure { margin: 0; max-width: none }

.verdict { padding: 1.1rem 1.4rem; border-radius: var(--radius); background: var(--secondary) }
.verdict h3 { font: 600 1.6rem/1.25 var(--font-heading); margin-bottom: 0.25rem }
.broken { background: var(--destructive-soft) }
.broken h3 { color: var(--destructive) }
.kept { background: var(--success-soft) }
.kept h3 { color: var(--success) }
header { display: flex; flex-wrap: wrap; align-items: start; gap: 0.5rem 1rem; margin: 0; break-inside: avoid; break-after: avoid }
.terms { flex: 1 1 18rem; min-width: 0 }
.terms b { display: block; font: 600 1.3rem/1.3 var(--font-heading) }
q { display: block; margin-top: 0.25rem; font: italic 1.15rem/1.35 var(--font-heading); white-space: pre-wrap; overflow-wrap: anywhere }
.uncovered { padding: 0.6rem 1rem; border-inline-start: 4px solid var(--noise); break-inside: avoid }

.periods { display: grid; grid-template-columns: repeat(auto-fit, minmax(min(17rem, 100%), 1fr)); gap: 1rem }
.period { padding: 1rem 1.25rem; border: 1px solid var(--border); border-radius: var(--radius); background: var(--card); break-inside: avoid }
.figure { margin-bottom: 0.5rem; font-size: 0.9rem }
.figure b { font: 600 2.2rem var(--font-heading) }
dl { display: grid; grid-template-columns: 1fr auto; gap: 0.2rem 1rem; font-size: 0.9rem }
dt { margin: 0; color: var(--muted-foreground); font-weight: 400 }
dd { text-align: end; font-variant-numeric: tabular-nums }

figure { break-inside: avoid }
figcaption { font-size: 0.9rem; color: var(--muted-foreground) }

/* A long diary's weeks wrap onto more rows, since paper can't scroll. A page may end
   between two rows, but never within a week. */
.weeks { display: grid; grid-template-columns: repeat(auto-fit, minmax(3.9rem, 1fr)); margin: 0; padding: 0; list-style: none }
.weeks li { margin: 0; padding-top: 1.9rem; text-align: center; font-size: 0.78rem; break-inside: avoid }
.plot { position: relative; height: 8rem; border-bottom: 1px solid var(--muted-foreground) }
.bar { position: absolute; inset: auto 15% 0; max-width: 4.5rem; margin-inline: auto; border-radius: 4px 4px 0 0 }
.bar:not(.is-unheard) { --fill: light-dark(#8791ad, #69749a); background: var(--fill) }
.since .bar:not(.is-unheard) { --fill: var(--noise) }
.is-incomplete .bar:not(.is-unheard) { background: color-mix(in srgb, var(--fill) 35%, transparent); box-shadow: inset 0 0 0 1px var(--fill) }
.value { position: absolute; z-index: 1; bottom: calc(100% + 2px); left: 50%; translate: -50% 0; padding-inline: 3px; line-height: 1.2; font-weight: 600; background: var(--background) }
.goal { position: absolute; inset-inline: 0; border-top: 2px dashed var(--foreground) }
.week { display: block; padding: 0.25rem 0.2rem 0; line-height: 1.2; color: var(--muted-foreground) }
.incomplete { display: block; font-size: 0.7rem; font-style: italic; white-space: nowrap; color: var(--muted-foreground) }

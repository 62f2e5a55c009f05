figure { margin: 0; max-width: none; break-inside: avoid }
figcaption { font-size: 0.9rem; color: var(--muted-foreground) }

/* A long diary's weeks wrap onto more rows, since paper can't scroll. A page may end
   between two rows, but never within a week. */
.weeks { display: grid; grid-template-columns: repeat(auto-fit, minmax(3.9rem, 1fr)); margin: 0; padding: 0; list-style: none }
.weeks li { margin: 0; padding-top: 1.9rem; text-align: center; font-size: 0.78rem; break-inside: avoid }
.plot { position: relative; height: 8rem; border-bottom: 1px solid var(--muted-foreground) }
.bar { position: absolute; inset: auto 15% 0; max-width: 4.5rem; margin-inline: auto; border-radius: 4px 4px 0 0 }
.bar:not(.is-unheard) { --fill: light-dark(#8791ad, #69749a); background: var(--fill) }
.since .bar:not(.is-unheard) { --fill: var(--noise) }
.is-incomplete .bar:not(.is-unheard) { background: color-mix(in srgb, var(--fill) 35%, transparent); box-shadow: inset 0 0 0 1px var(--fill) }
.value { position: absolute; z-index: 1; bottom: calc(100% + 2px); left: 50%; translate: -50% 0; padding-inline: 3px; line-height: 1.2; font-weight: 600; background: var(--background) }
.goal { position: absolute; inset-inline: 0; border-top: 2px dashed var(--foreground) }
.week { display: block; padding: 0.25rem 0.2rem 0; line-height: 1.2; color: var(--muted-foreground) }
.incomplete { display: block; font-size: 0.7rem; font-style: italic; white-space: nowrap; color: var(--muted-foreground) }

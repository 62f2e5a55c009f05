.episode { padding: 1rem 1.25rem; border: 1px solid var(--border); border-radius: var(--radius); background: var(--card); break-inside: avoid }
header { margin: 0; display: flex; flex-wrap: wrap; align-items: center; gap: 0.25rem 0.75rem }
header .badge { white-space: normal }
h3, p { margin: 0 }
.facts { max-width: none; margin-top: 0.25rem; color: var(--muted-foreground) }

ul { display: grid; gap: 0.9rem; margin: 1rem 0 0; padding: 0; list-style: none }
.report { display: grid; grid-template-columns: auto minmax(0, 1fr) 25%; gap: 0 0.75rem; margin: 0; overflow-wrap: anywhere }
.source { font-size: 0.9rem }
.entered { font-size: 0.78rem; color: var(--muted-foreground) }

/* The spaces and the line breaks are the writer's too. */
blockquote { margin: 0.1rem 0; padding: 0; border: 0; color: inherit; font: 1.1rem/1.35 var(--font-heading); white-space: pre-wrap }
blockquote::before { content: "“" }
blockquote::after { content: "”" }

/* This shows which part of the episode a report covers. */
.share { height: 0.5rem; margin-top: 0.45rem; border-radius: 1rem; background: var(--secondary) }
.share i { display: block; height: 100%; border-radius: inherit; background: var(--noise) }

@media screen and (max-width: 40rem) {
  .episode { padding: 0.9rem }
  .report { grid-template-columns: auto minmax(0, 1fr) }
  .share { grid-column: 2 }
}

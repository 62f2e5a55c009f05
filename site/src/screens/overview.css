.hero {
  display: grid;
  grid-template-columns: 1.15fr 1fr;
  align-items: end;
  gap: 0 2rem;
  margin-bottom: 1rem;
  padding: 0 2rem;
  border-radius: 16px;
  color: #f2f4fc;
  background: linear-gradient(#141a38, #222d5c);
}

.words { display: grid; gap: 0.9rem; padding-block: 2rem }
.hero h1 { margin: 0; font-size: 2.6rem; line-height: 1.1; overflow-wrap: anywhere }
.terms { margin: 0; font-size: 0.9rem }
.lead { margin: 0; font-size: 1.08rem; color: #cdd4f0 }
.lead a { color: #ffc861; font-weight: 600 }
.hero :global(button) { color: #f2f4fc; background: #ffffff24 }
.hero :global(button.primary) { color: #1c1504; background: #ffc861 }
.hero :global(button:hover) { filter: brightness(1.1) }

.steps { display: grid; grid-template-columns: repeat(auto-fit, minmax(14rem, 1fr)); gap: 1.5rem; max-width: none; padding: 0; list-style: none }
.steps li { margin: 0; counter-increment: step }
.steps li::before { content: counter(step); display: block; font: 600 2rem var(--font-heading); color: var(--primary-text) }
.steps b { display: block }

.promise-line { max-width: none; margin: 0.3rem 0 0.6rem; border-bottom: 2px dashed var(--primary-text); font-size: 0.85rem; font-weight: 600; color: var(--primary-text) }

.night, .scale {
  display: grid;
  grid-template-columns: 6rem 1fr 8.5rem;
  gap: 0.75rem;
  align-items: center;
}

.night { padding-block: 0.15rem; font-size: 0.85rem; color: inherit; text-decoration: none; white-space: nowrap }
.night:hover { background: var(--selected) }
.outcome { color: var(--muted-foreground) }
.night[data-outcome=disturbed] .outcome { color: light-dark(#b83a08, #ff9245); font-weight: 600 }
.night:is([data-outcome=unheard], [data-outcome=partly_heard]) .outcome { font-style: italic }

@media (max-width: 40rem) {
  .hero { grid-template-columns: 1fr; padding: 0 1.1rem }
  .hero h1 { font-size: 2rem }
  .words { padding-block: 1.25rem 0.5rem }
  .night, .scale { grid-template-columns: 4.6rem 1fr 6.2rem; gap: 0.4rem }
  .night { padding-block: 0.25rem; font-size: 0.75rem }
}

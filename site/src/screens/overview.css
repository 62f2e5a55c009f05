.night, .scale {
  display: grid;
  grid-template-columns: 6rem 1fr 8.5rem;
  gap: 0.75rem;
  align-items: center;
}

.night { padding-block: 0.15rem; font-size: 0.85rem; color: inherit; text-decoration: none; white-space: nowrap }
.night:hover { background: var(--selected) }
.outcome { color: var(--muted-foreground) }
.night[data-outcome=disturbed] .outcome { color: light-dark(#b83a08, #ff9245); font-weight: 600 }
.night:is([data-outcome=unheard], [data-outcome=partly_heard]) .outcome { font-style: italic }

@media (max-width: 40rem) {
  .night, .scale { grid-template-columns: 4.6rem 1fr 6.2rem; gap: 0.4rem }
  .night { padding-block: 0.25rem; font-size: 0.75rem }
}

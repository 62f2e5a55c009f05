.stopwatch { display: flex; flex-wrap: wrap; align-items: center; gap: 0.5rem 0.75rem; padding: 0.75rem 1rem; border-radius: var(--radius); background: var(--selected) }
.stopwatch span { flex: 1 1 14rem; font-weight: 600 }

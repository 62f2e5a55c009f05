.example { display: flex; flex-wrap: wrap; align-items: center; justify-content: space-between; gap: 0.5rem 1rem; padding: 0.6rem 1rem; border-radius: var(--radius); background: var(--warning-soft); font-size: 0.92rem }

.when { display: grid }
.when small { color: var(--muted-foreground) }
.wording { white-space: pre-wrap; overflow-wrap: anywhere }
.standing { display: inline-flex; align-items: center; gap: 0.5rem }

.fields { display: grid; grid-template-columns: 1.25fr 1fr 1fr; gap: 0.75rem }
.fields input { min-width: 0; width: 100% }
.preview { min-height: 1.5em; margin: 0; font-size: 0.9rem; font-weight: 600; color: var(--primary-text) }

@media (max-width: 40rem) {
  .fields { grid-template-columns: 1fr 1fr }
  .fields label:first-child { grid-column: span 2 }
}

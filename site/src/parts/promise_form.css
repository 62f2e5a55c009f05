.pair { display: grid; grid-template-columns: repeat(auto-fit, minmax(min(9rem, 100%), 1fr)); gap: 0.75rem }
.pair :is(input, select) { min-width: 0; width: 100% }
.ticks { display: grid; grid-template-columns: 1fr 1fr; gap: 0.25rem 0.75rem }
.all { font-weight: 600 }
.preview { min-height: 1.5em; margin: 0; font-size: 0.9rem; font-weight: 600; color: var(--primary-text) }

@media (min-width: 40rem) {
  .goal { grid-template-columns: 1fr 1.9fr }
}

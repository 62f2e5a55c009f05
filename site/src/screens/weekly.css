.split-at { display: flex; flex-wrap: wrap; align-items: center; gap: 0.25rem 0.75rem }
.split-at select { width: auto }
.findings { display: grid; grid-template-columns: minmax(0, 1fr); gap: 1rem }
.findings hgroup { margin-top: 1.25rem }
.week { display: grid; grid-template-columns: auto minmax(0, 1fr); gap: 3px 0.75rem; align-items: center; font-size: 0.85rem }
.hours { display: grid; grid-template-columns: repeat(24, minmax(0, 1fr)); gap: 3px }
.hour { display: grid; place-content: center; height: 2.1rem; border-radius: 4px; font-weight: 700 }
.noisy { color: #1c0d04; background: color-mix(in srgb, #f76716 var(--share), #ffe3cc) }

@media (max-width: 40rem) {
  .week { gap: 2px 0.4rem; font-size: 0.7rem }
  .hours { gap: 1px }
  .hour { height: 1.7rem; border-radius: 2px }
}

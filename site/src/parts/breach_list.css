h4 { margin: 0 0 0.4rem; break-after: avoid }
ol { max-width: none; margin: 0; padding: 0; list-style: none; font-size: 0.9rem }
li { display: flex; flex-wrap: wrap; align-items: baseline; gap: 0 1.25rem; margin: 0; padding-block: 0.35rem; border-top: 1px solid var(--border); break-inside: avoid }
li a { margin-inline-end: auto }

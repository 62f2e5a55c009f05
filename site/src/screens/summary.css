.tools { display: flex; flex-wrap: wrap; align-items: end; gap: 0.75rem }
.tools > p { flex: 1 1 12rem; margin: 0 0 0.3rem; font-size: 0.9rem }
.tools > label:has([type=checkbox]) { margin-bottom: 0.3rem }

.key { flex: 1 1 100%; min-width: 0; padding: 0.75rem 1rem; border-radius: var(--radius); background: var(--secondary); font-size: 0.9rem }
.key :is(p, ul, li) { max-width: none; margin: 0 }
.key ul { display: flex; flex-wrap: wrap; gap: 0.15rem 1.5rem; padding: 0.4rem 0; list-style: none; overflow-wrap: anywhere }

.document { display: flex; flex-direction: column; gap: 1rem }
.document > p, .method { margin: 0; max-width: none }
.document > :global(section + section) { margin-top: 1rem; padding-top: 1.25rem; border-top: 1px solid var(--muted-foreground) }
h1 { font-size: 2.4rem; overflow-wrap: anywhere }
h2 { margin: 1.5rem 0 0; padding-top: 0.75rem; border-top: 2px solid var(--foreground); break-after: avoid }
.introduction { overflow-wrap: anywhere; font: 1.2rem/1.45 var(--font-heading) }
.method { font-size: 0.9rem }

@media screen and (min-width: 48rem) {
  .document { padding: 3rem; border: 1px solid var(--border); border-radius: 4px; box-shadow: 0 8px 30px #0001; --background: var(--card); background: var(--card) }
}

.changes { display: grid; gap: 0.6rem; max-height: 30vh; overflow-y: auto; margin: 0.4rem 0 0; padding: 0.6rem 0.75rem; border: 1px solid var(--border); border-radius: var(--radius); list-style: none; font-size: 0.9rem; overflow-wrap: anywhere }
.changes li, .changes p { margin: 0 }
blockquote { margin: 0.2rem 0 0; white-space: pre-wrap }
.offer { align-items: start; overflow-wrap: anywhere }
.offer q { display: block; white-space: pre-wrap; font-style: italic }

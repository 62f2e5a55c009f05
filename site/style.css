@import "stet/look";

@palette { color: #3d4f9f; gray: cool }

:root {
  --radius: 10px;
  --font-size: 16px;
  --font-heading: "Iowan Old Style", Charter, Georgia, "Liberation Serif", serif;

  /* Every drawing uses these, so that a color always means the same thing. */
  --noise: light-dark(#d9480f, #ff9245);
  --daytime-noise: light-dark(#8c6a50, #b99c82);
  --listening: light-dark(#c3d0f0, #364878);
  --hatch: light-dark(#d9dce4, #33363f);
  --unheard: repeating-linear-gradient(135deg, var(--hatch) 0 1px, transparent 1px 6px);
}

h1, h2 { font-weight: 600; letter-spacing: -0.01em }
h1 { font-size: 2rem }
h2 { font-size: 1.4rem }
dialog:has(form) { width: 33rem }
main.flow { max-width: 68rem; overflow-wrap: break-word }

.legend { display: flex; flex-wrap: wrap; gap: 0.25rem 1.25rem; margin-bottom: 0.75rem; padding: 0; list-style: none }
.legend li { display: flex; align-items: center; gap: 0.4rem; margin: 0; font-size: 0.85rem; color: var(--muted-foreground) }
.swatch { width: 1.1rem; height: 0.8rem; border-radius: 3px; flex: none }

.is-noise { background: var(--noise) }
.is-daytime-noise { background: var(--daytime-noise) }
.is-listening { background: var(--listening) }
.is-unheard { background: var(--unheard); box-shadow: inset 0 0 0 1px var(--hatch) }

/* Hatching means that nobody was listening, which it's too soon to say of this night. */
[data-outcome=to_come] { --unheard: none }

@media print {
  :root { color-scheme: light; --background: white; font-size: 13px; --font-size: 13px }
  * { print-color-adjust: exact }
  .screen-only, .shell > header { display: none !important }
}

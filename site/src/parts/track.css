.track { position: relative; display: block; height: 1.1rem; background: var(--unheard) }
.track i { position: absolute; top: 0; bottom: 0; min-width: 3px }
.track .quiet-hours { top: -0.25rem; bottom: -0.25rem; border-inline: 1px solid var(--muted-foreground) }

.axis { position: relative; display: block; height: 1.4rem; font-size: 0.75rem; color: var(--muted-foreground) }
.axis span { position: absolute; translate: -50% 0; white-space: nowrap }
.axis span:first-child { translate: 0 0 }
.axis span:last-child { translate: -100% 0 }

@media (max-width: 40rem) {
  .axis span:nth-child(even) { display: none }
}

.calendar { display: grid; grid-template-columns: repeat(7, minmax(0, 1fr)); gap: 3px; font-size: 0.78rem }
.weekday { padding-inline: 0.45rem; color: var(--muted-foreground) }
a { display: flex; flex-wrap: wrap; justify-content: space-between; gap: 0 0.4rem; padding: 0.3rem 0.45rem; border-radius: 4px; color: inherit; text-decoration: none; white-space: nowrap; background: var(--unheard); box-shadow: inset 0 0 0 1px var(--hatch); break-inside: avoid }
a[data-outcome=quiet] { background: var(--listening); box-shadow: none }
a[data-outcome=quiet] b { font-weight: 400 }
a[data-outcome=to_come] b { font-weight: 400; white-space: normal }
a[data-outcome=disturbed] { background: #ffa866; color: #1c0d04; box-shadow: none }

@media screen and (max-width: 40rem) {
  .calendar { gap: 2px; font-size: 0.68rem; text-align: center }
  a { flex-direction: column; padding-inline: 0 }
}

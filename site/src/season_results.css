dl { display: grid; gap: 0.15em; margin: 0 }
dl div { display: flex; justify-content: space-between; gap: 0.5em }
dt { color: var(--faint); font: inherit; white-space: nowrap }
dd { margin: 0; font-weight: 600; font-variant-numeric: tabular-nums; white-space: nowrap }
.answer dt, .answer dd { color: var(--water) }

/* These have the same columns. "Spend a try" is in the last and "Play it again" never is, so a
   second tap on the same spot can't give up a win. */
.sheet:has(.offer, .answers) { grid-template-columns: minmax(0, 1fr) }
.choices:is(.offer, .answers) { display: grid; grid-template-columns: repeat(2, minmax(0, 1fr)) }
:is(.offer, .answers) button { padding-inline: 0.25rem; white-space: normal }
.offer .primary { grid-column: span 2 }

@media (max-height: 520px) and (min-width: 520px) {
  .choices:is(.offer, .answers) { grid-template-columns: repeat(3, minmax(0, 1fr)) }
  .offer .primary { grid-column: auto }
  .answers .primary { grid-column: span 2 }
}

.end { gap: 0.6rem }
.end header { display: grid; gap: 0.2em; outline: none }
.wins { min-width: 0 }
.wins :global(:is(th, td)) { height: auto; padding: 0.2em 0.6em; background: none; font-size: inherit }

@media (max-height: 520px) and (orientation: landscape) {
  .end:has(.wins) { grid-template-columns: 1fr 1fr; column-gap: 1.2rem }
  .wins { grid-area: 1 / 1 / span 3; align-self: center }
}

@media (max-height: 400px) {
  .sum { grid-auto-flow: column }
  .sum div { flex-direction: column; gap: 0 }
}

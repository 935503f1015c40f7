.figures dt { color: var(--faint) }
.figures dd { white-space: nowrap }
.new-reserve dt, .new-reserve dd { color: var(--water) }

/* The offer and the question have the same columns of buttons. "Spend a try" is in the last and
   "Play it again" never is, so a second tap on the same spot can't give up a win. */
.replay-offer, .replay-question { grid-template-columns: minmax(0, 1fr) }
:is(.replay-offer, .replay-question) .choices { display: grid; grid-template-columns: repeat(2, minmax(0, 1fr)) }
:is(.replay-offer, .replay-question) button { padding-inline: 0.25rem; white-space: normal }
.replay-offer .primary { grid-column: span 2 }

@media (max-height: 520px) and (min-width: 520px) {
  :is(.replay-offer, .replay-question) .choices { grid-template-columns: repeat(3, minmax(0, 1fr)) }
  .replay-offer .primary { grid-column: auto }
  .replay-question .primary { grid-column: span 2 }
}

.end { gap: 0.6rem }
.end header { display: grid; gap: 0.2em; outline: none }
.wins { min-width: 0 }
.wins :global(:is(th, td)) { height: auto; padding: 0.2em 0.6em; background: none; font-size: inherit }

@media (max-height: 520px) and (orientation: landscape) {
  .end:has(.wins) { grid-template-columns: 1fr 1fr; column-gap: 1.2rem }
  .wins { grid-area: 1 / 1 / span 3; align-self: center }
}

@media (max-height: 400px) {
  .sum { grid-auto-flow: column }
  .sum div { flex-direction: column; gap: 0 }
}

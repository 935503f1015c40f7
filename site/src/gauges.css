.gauges {
  display: grid;
  flex: 1;
  grid-template-columns: 1.25fr 1fr 1fr;
  gap: min(1.8em, 3vw);
  padding: 0.7em 1.1em 0.9em;
  border-radius: 0.9rem;
  background: var(--glass);
}

#water { --fill: var(--water) }
#burrow { --fill: #e7a98a }
#sunrise { --fill: var(--sun) }

.gauge { display: flex; flex-wrap: wrap; align-items: center; justify-content: space-between; gap: 0.2em }
.gauge strong { font-size: 1.15em; font-variant-numeric: tabular-nums; white-space: nowrap }
.name { display: flex; align-items: center; gap: 0.4em; height: 1.5em; color: var(--fill) }

.track { width: 100%; overflow: hidden; border-radius: 1rem; background: var(--track) }
.track div { height: 0.4rem; background: var(--fill) }
#water .track div { transition: width 0.25s }

.standing { display: grid; margin: 0; padding: 0.3em 0.8em; border-radius: 0.7rem; background: var(--glass); text-align: center; white-space: nowrap }

.stars { display: inline-flex; gap: 0.1em; color: rgb(255 255 255 / 0.4) }
.stars span { display: flex }
.stars :global(svg) { width: 1em; height: 1em }
.won :global(svg) { color: var(--sun); fill: currentColor }

.messages { display: grid; justify-items: center; align-content: start; gap: 0.4em }

.messages p {
  margin: 0;
  padding: 0.45em 1.1em;
  border-radius: 1.3em;
  background: var(--glass);
  font-size: 1.15em;
  text-align: center;
  text-wrap: balance;
}

.messages .urgent { background: var(--sun); color: var(--night); font-weight: 600 }
.messages .waiting { color: var(--sun) }

@media (max-width: 700px) {
  .name { width: 100% }
  .messages p { font-size: 1em }
}

@container (max-width: 560px) {
  .gauges { grid-row: span 2 }
  .standing { grid-column: span 2; padding: 0 0.3em; font-size: 0.9em; line-height: 1.15 }
}

@container (max-width: 400px) {
  .gauges { gap: 0.5em; padding-inline: 0.6em }
  .name > :global(svg) { display: none }
}

/* In a low scene the advice is level with the beetle, so it keeps to the right of it. */
@container (max-height: 445px) {
  .messages { justify-items: end }
  .messages p { max-width: 52%; padding-inline: 0.7em }
}

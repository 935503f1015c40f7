.title {
  grid-area: stage;
  z-index: 1;
  display: grid;
  align-content: space-between;
  padding: 5vh 0.8rem 2.5vh;
  overflow: auto;
  background: linear-gradient(var(--glass), transparent 40% 66%, var(--glass));
  text-align: center;
}

header, footer { display: grid; justify-items: center; gap: 0.8em }
p { margin: 0; text-wrap: balance }

h1 { margin: 0; font-size: clamp(1.8rem, min(5vw, 9vh), 5rem); font-weight: 400; line-height: 1.05 }
header p { max-width: 40em; font-size: 1.15em }

.mornings { display: grid; grid-template-columns: repeat(5, minmax(0, 8.5em)) 8.5em; gap: 0.4em }

.mornings button {
  display: grid;
  justify-items: center;
  gap: 0.3em;
  height: auto;
  padding: 0.6em 0;
  border: 1px solid var(--track);
  background: var(--glass);
  color: inherit;
  font-size: inherit;
}

.mornings button:hover { filter: brightness(1.2) }
.mornings small { color: var(--sun); font-size: 0.85em; line-height: 1.15 }
.mornings [aria-pressed="true"] { border-color: var(--water); box-shadow: 0 0 0 1px var(--water) }

.start { height: 2.8rem; padding: 0 3.2rem; border-radius: 2rem; font-size: 1.1rem; font-weight: 600 }

.keys { color: var(--faint) }
.keys kbd { border-color: var(--track); background: var(--track); color: white }
.keys kbd:nth-child(odd) { margin: 0 0.2em 0 1.2em }
.keys kbd:first-child { margin-left: 0 }

@media (pointer: coarse), (max-width: 760px), (max-height: 540px) {
  .title { padding-block: 3vh 1.5vh }
  header, footer { gap: 0.5em }
  .mornings button { padding: 0.4em 0 }
  .start { height: 2.5rem }
  .keys { display: none }
}

/* The choices have to stay below the beetle, in the last 24% of the scene. Unless that's tall, Start
   goes beside the forecast. */
@media (min-width: 761px) and (min-height: 541px) and ((max-height: 940px) or (orientation: portrait)) {
  .title { --gap: clamp(0.25rem, 4vh - 1.1rem, 0.8rem); padding-block: 3vh calc(1.5 * var(--gap)) }
  .title footer { grid-template-columns: 1fr auto; justify-self: center; align-items: center; gap: var(--gap) 1em }
  .mornings { grid-column: span 2 }
  .mornings button { gap: 0.15em; padding: 0.35em 0 }
  .forecast, .keys { justify-self: stretch; contain: inline-size; line-height: 1.25 }
  .start { grid-area: 2 / 2 / span 2; height: 2.75rem; padding-inline: 2.4rem }

  @media (orientation: portrait) {
    .title { --gap: 0.3rem }
  }
}

/* A small scene has no room for the choices, so they take the close-up's place. */
@media (max-width: 760px), (max-height: 540px) {
  .title { grid-area: 1 / 1 / -1 / -1; grid-template: subgrid / subgrid; padding: 0; background: none }
  .title header { grid-area: stage; align-content: start; padding: 0.4rem 0.5rem; background: linear-gradient(var(--glass), transparent 60%) }
  .title header p { font-size: 1em; line-height: 1.2 }
  .title footer { grid-area: panel; align-content: safe center; padding: 0.5rem; background: var(--night) }
  .mornings { grid-template-columns: repeat(3, minmax(0, 8.5em)) }

  @media (orientation: landscape) {
    .title header p { justify-self: end; max-width: 52% }
    .mornings { grid-template-columns: repeat(2, minmax(0, 8.5em)) }
  }

  @media (orientation: portrait) {
    .title footer { align-self: end; min-height: 100% }
  }
}

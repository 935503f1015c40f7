aside { grid-area: panel; display: grid; grid-template-rows: minmax(0, 1fr) auto; min-height: 0; background: var(--night) }

.lens { position: relative }
.lens::after { content: ""; position: absolute; inset: 0; box-shadow: inset 0 0 2.5rem 0.4rem var(--night) }

.readings { position: relative; display: grid; gap: 1em; align-content: center; padding: 0.8em 1.3em 1.3em }
.notices { position: absolute; z-index: 2; inset: auto 0.4em 0.4em; max-height: calc(100% - 0.4em); overflow: auto }

.notices :global([role]) {
  display: grid;
  gap: 0.5em;
  margin: 0;
  padding: 0.7em;
  border: 1px solid var(--alarm);
  border-radius: 0.9rem;
  background: var(--night);
}

.slope { display: grid; margin: 0; text-align: center }
.slope span, .fates dt { color: var(--faint) }

.account { display: grid; gap: 0.5em }
.caught { font-weight: 600 }

.shares { display: flex; height: 0.5rem; overflow: hidden; border-radius: 1rem; background: var(--track) }
.shares span { background: var(--fate) }

.fates { grid-template-columns: 1fr 1fr; column-gap: 1.4em; font-size: 0.9em }
.fates dt::before {
  content: "";
  display: inline-block;
  width: 0.6em;
  height: 0.6em;
  margin-right: 0.45em;
  border-radius: 50%;
  background: var(--fate);
}

.fate-held { --fate: #f2f6ff }
.fate-drunk { --fate: var(--water) }
.fate-spilled { --fate: var(--alarm) }
.fate-evaporated { --fate: #9a8fc4 }

@media (max-width: 1000px) {
  .readings .fates { column-gap: 0.8em }
}

@media (orientation: portrait) {
  aside { grid-template: minmax(0, 1fr) / 1fr 1fr }
  .readings { gap: 0.6em; padding: 0.4em 1em 0.4em 0.4em }
  .fates { grid-template-columns: 1fr }
  .slope { text-align: left }
  .slope span { font-size: 0.85em }
}

dl { display: grid; gap: 0.15em; margin: 0 }
dl div { display: flex; justify-content: space-between; gap: 0.5em }
dt { color: var(--faint); font: inherit; white-space: nowrap }
dd { margin: 0; font-weight: 600; font-variant-numeric: tabular-nums; white-space: nowrap }
.answer dt, .answer dd { color: var(--water) }

@media (max-height: 400px) {
  .sum { grid-auto-flow: column }
  .sum div { flex-direction: column; gap: 0 }
}

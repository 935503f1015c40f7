.forecasts { display: grid; grid-template-columns: auto 1fr; gap: 0.3em 0.8em; margin: 0; text-align: left }
.forecasts dt { color: var(--water); font: inherit; white-space: nowrap }
.forecasts dd { margin: 0 }

.season-number { display: flex; align-items: center; justify-content: center; gap: 0.8em; margin: 0 }
.season-number input { width: 5em; font-size: 1rem; text-align: center }

.forecasts { display: grid; grid-template-columns: auto 1fr; gap: 0.3em 0.8em; margin: 0; text-align: left }
.forecasts dt { color: var(--water); font: inherit; white-space: nowrap }
.forecasts dd { margin: 0 }

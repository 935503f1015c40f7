.season-number { display: flex; align-items: center; justify-content: center; gap: 0.8em; margin: 0 }
.season-number input { width: 5em; font-size: 1rem; text-align: center }

.forecasts { display: grid; grid-template-columns: auto 1fr; gap: 0.3em 0.8em; margin: 0; text-align: left }
.forecasts dt { color: var(--water); font: inherit; white-space: nowrap }
.forecasts dd { margin: 0 }

.news { display: grid; justify-items: center; gap: 0.4em }
.news p { margin: 0; padding: 0.35em 0.9em; border-radius: 1em; background: var(--glass); color: var(--sun); text-wrap: balance }
.news .alarm { background: var(--alarm); color: var(--night) }

/* In a small scene this is level with the beetle, so it keeps to the right of it. */
@media (max-width: 760px), (max-height: 540px) {
  .news { justify-self: end; justify-items: end; max-width: 52%; line-height: 1.2 }
}

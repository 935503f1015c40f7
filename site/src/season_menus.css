/* The form's parts are spaced by the dialog. */
form { display: contents }

.season-number { display: flex; align-items: center; justify-content: center; gap: 0.8em; margin: 0 }
.season-number input { width: 5em; font-size: 1rem; text-align: center }

/* This can be level with the beetle, so it keeps to the right of it. */
.news { display: grid; justify-self: end; justify-items: end; gap: 0.4em; max-width: 52%; line-height: 1.2 }
.news p { margin: 0; padding: 0.35em 0.9em; border-radius: 1em; background: var(--glass); color: var(--sun); text-wrap: balance }
.news .alarm { background: var(--alarm); color: var(--night) }

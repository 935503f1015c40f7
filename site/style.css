@import "stet/look";

@palette { color: #6fcdff }

:root {
  color-scheme: dark;
  --night: #15132a;
  --glass: rgb(21 19 42 / 0.66);
  --track: rgb(255 255 255 / 0.16);
  --faint: #c3bedd;
  --water: #6fcdff;
  --sun: #ffcf70;
  --alarm: #ff8a6b;
  --font-heading: "Iowan Old Style", "Palatino Linotype", Palatino, Georgia, serif;
}

body { background: var(--night); color: #f6f3ff }

main {
  display: grid;
  grid-template: "panel stage" minmax(0, 1fr) / clamp(15rem, 26vw, 30rem) minmax(0, 1fr);
  height: 100dvh;
  overflow: hidden;
}

.stage { grid-area: stage; position: relative; container-type: size }

canvas { position: absolute; inset: 0; width: 100%; height: 100% }

.overlay { position: absolute; inset: min(1rem, 2vmin); display: grid; grid-template: auto 1fr auto / minmax(0, 1fr); gap: 0.8em }
.overlay > header { display: flex; align-items: center; gap: 0.5rem }
.overlay .icon { border: 0; border-radius: 50%; background: var(--glass); color: inherit }

/* In a narrow scene, a season's morning and tries go under the buttons. */
@container (max-width: 560px) {
  .overlay > header:has(.standing) { display: grid; grid-template-columns: 1fr auto auto; gap: 0.1rem 0.5rem }
}

dialog { width: 26rem; border-radius: 1.2rem; background: var(--night) }
dialog::backdrop { background: rgb(21 19 42 / 0.3); backdrop-filter: none }

.sheet { display: grid; gap: 1rem; text-align: center }
.sheet h2 { margin: 0; font: 2rem var(--font-heading) }
.sheet p { margin: 0; color: var(--faint); text-wrap: balance }
.sheet .alarm { color: var(--alarm) }
.choices { display: flex; flex-wrap: wrap; gap: 0.5rem; margin-top: 0.5rem }
.choices button { flex: auto }
.choices button:not(.primary) { background: var(--track) }
.choices button:hover { filter: brightness(1.2) }

/* A list of figures, each in a row with its name. */
.figures { display: grid; gap: 0.15em; margin: 0 }
.figures div { display: flex; justify-content: space-between; gap: 0.5em }
.figures dt { color: inherit; font: inherit; white-space: nowrap }
.figures dd { margin: 0; font-weight: 600; font-variant-numeric: tabular-nums }

@media (orientation: portrait) {
  main { grid-template: "stage" minmax(0, 1fr) "panel" 30% / minmax(0, 1fr) }
}

@media (max-width: 1000px), (max-height: 520px) {
  main { font-size: 0.8rem }
}

@media (max-height: 640px) {
  .season .sheet { gap: 0.5rem }
  .season .sheet h2 { font-size: 1.5rem }
}

@media (max-height: 520px) {
  dialog.season { width: 34rem }
}

@media (max-height: 400px) {
  dialog { padding-block: 0.7rem }
  .sheet { gap: 0.4rem }
  .sheet h2 { font-size: 1.5rem }
}

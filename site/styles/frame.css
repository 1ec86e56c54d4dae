/* The game fills the window. Under the bar, the depths and the office each scroll by themselves. */
.game {
  display: grid;
  grid-template: "bar bar bar" auto "overview depths office" minmax(0, 1fr) / 4rem minmax(0, 1fr) 25rem;
  height: 100dvh;
  font-variant-numeric: tabular-nums;
}

.game :is(h1, h2, h3, p, dl, dd) { margin: 0 }
.game :is(h2, h3) { font-family: var(--font-heading); letter-spacing: 0 }
.depths { grid-area: depths; overflow: hidden auto; background: #2c191d }

.office {
  grid-area: office;
  display: grid;
  grid-template: repeat(3, max-content) minmax(0, 1fr) / minmax(0, 1fr);
  overflow: hidden auto;
  padding-inline: 0.75rem;
  scroll-padding-top: 3rem;
  border-left: 1px solid var(--border);
}

.office [role=tabpanel] { margin: 0; padding-block: 0.6rem }

/* Whichever of these scrolls has its own layer, or a long plan would be painted at every tick. */
.office, .office [role=tabpanel] { isolation: isolate; will-change: scroll-position; background: var(--ink) }

/* The foreman stays in sight, if there's room for him. */
@media (min-width: 56.01rem) and (min-height: 40rem) {
  .office [role=tabpanel] { overflow: hidden auto }
}

.bar {
  grid-area: bar;
  display: flex;
  align-items: center;
  gap: 0.25rem min(2.5rem, 2.5vw);
  padding: 0.5rem 1rem;
  background: var(--ink);
  border-bottom: 1px solid var(--border);
}

.bar h1 { font-size: 1.6rem; letter-spacing: 0; white-space: nowrap }
.bar dl { display: flex; flex: 1; gap: min(2rem, 2vw) }
.bar dt { font-size: 0.75rem; color: var(--muted-foreground); white-space: nowrap }
.bar dd { display: flex; align-items: center; gap: 0.3rem; height: 1.6rem; font-size: 1.3rem; font-weight: 650 }
.bar .purse dd { color: var(--gold) }
.bar :is(.food, .debt) dd { color: var(--bread) }
.bar .raised { flex: 1; min-width: 0 }
.bar progress { width: 100% }

.overview { grid-area: overview; position: relative; display: grid; grid-auto-rows: 1fr; background: var(--ink) }
.overview svg { position: absolute; width: 100%; height: 100%; pointer-events: none }
.overview line { stroke: var(--team); stroke-width: 5; stroke-linecap: round }
.overview circle { fill: #d8cfc0; transition: cy 260ms linear }
.overview .laden { fill: var(--gold); stroke: var(--gold); stroke-width: 1.5 }
.overview button { width: 100%; padding-left: 0.45rem; font-size: 0.72rem; text-align: start; color: var(--muted-foreground) }
.overview button:hover { background: #ffffff10 }
.overview .bottleneck { color: var(--alarm); font-weight: 700 }

@media (prefers-reduced-motion: no-preference) {
  .depths { scroll-behavior: smooth }
}

/* On a narrow screen, the office goes under the depths. */
@media (max-width: 56rem) {
  .game { grid-template: "bar" auto "depths" minmax(0, 1fr) "office" minmax(0, 1fr) / minmax(0, 1fr) }
  .overview { display: none }
  .office { border-left: 0; border-top: 1px solid var(--border) }
  .bar { flex-wrap: wrap; justify-content: space-between; padding: 0.4rem 0.75rem }
  .bar h1 { font-size: 1.2rem }
  .bar dl { order: 1; flex-basis: 100%; flex-wrap: wrap; justify-content: space-between; gap: 0 0.3rem }
  .bar dt { font-size: min(0.65rem, 2.9vw) }
  .bar dd { height: 1.3rem; font-size: 1rem }
  .bar .raised { display: flex; flex-basis: 100%; align-items: center; gap: 0.5rem }
  .bar .raised dd { flex: 1; height: auto }
}

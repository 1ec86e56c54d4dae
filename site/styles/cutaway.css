.cutaway { display: grid; grid-template-columns: minmax(0, 46rem) var(--plaque-width); justify-content: center; max-width: 125rem; margin-inline: auto; overflow: clip }
.cutaway > svg { grid-area: 1 / 1; width: 100%; height: auto; overflow: visible; will-change: transform }

.step-mark { font: 600 20px var(--font-heading); fill: #fff; opacity: 0.25; text-anchor: end }

[data-metal=gold] { fill: var(--gold); stroke: #a8761a }
[data-metal=silver] { fill: #dde4ec; stroke: #7f8b9b }
[data-metal=copper] { fill: #dd8450; stroke: #8f4722 }
.loaf { fill: #ecc07e; stroke: #8d5a26 }

/* The game moves four times a second, and the browser fills in the frames between. */
.porter, .basket, .hanging { transition: transform 260ms linear }
.tunic { fill: var(--team, #b9b0a4); stroke: #0007; stroke-width: 0.8 }
.leg { stroke: #231a1c; stroke-width: 3.5; stroke-linecap: round; transform-origin: 0 -12px; rotate: 9deg }
.leg.other { rotate: -9deg }
.walking .leg { animation: stride 280ms ease-in-out infinite alternate }
.walking .leg.other { animation-direction: alternate-reverse }

.timber { fill: none; stroke: #8a6236; stroke-width: 6; stroke-linejoin: round }
.rope { fill: none; stroke: #cdb68a; stroke-width: 1.6 }
.wheel { fill: none; stroke: #c9a66b; stroke-width: 3.5; animation: turn 3s linear infinite paused }
.wheel[data-winch=crane] { stroke: #b9c4d0 }
.winding .wheel { animation-play-state: running }
.sails { animation: turn 14s linear infinite }
.steam { fill: none; stroke: #fff; stroke-width: 2.5; stroke-linecap: round; animation: fade 2s infinite alternate }
.glint { fill: #fff; stroke: none; animation: fade 1.3s infinite alternate }

.rail { fill: none; stroke: var(--team); stroke-width: 2.5; stroke-linejoin: round; opacity: 0.8 }
.flat-out { fill: var(--alarm); fill-opacity: 0.2; stroke: var(--alarm); stroke-width: 2; vector-effect: non-scaling-stroke }
.pennant { fill: var(--team) }
.handrail text { font: 700 17px var(--font-heading); fill: var(--ink); text-anchor: middle }
.hunger text { font: 700 17px var(--font-sans); fill: #c23a20 }
.unexplored { fill: #0a060c; opacity: 0.42; transition: transform 1.2s ease-out }

.takings {
  font: 700 26px var(--font-heading);
  fill: #fff0b0;
  stroke: #6b4510;
  stroke-width: 4;
  paint-order: stroke;
  text-anchor: middle;
  animation: float-away 1s ease-in forwards;
}

@keyframes float-away { to { translate: 0 -40px; opacity: 0 } }
@keyframes turn { to { rotate: 1turn } }
@keyframes fade { from { opacity: 0.85 } to { opacity: 0.15 } }
@keyframes stride { from { rotate: 28deg } to { rotate: -28deg } }

@media (prefers-reduced-motion: reduce) {
  .cutaway * { animation: none !important }
}

.cutaway { display: grid; grid-template-columns: minmax(0, 60rem); justify-content: center; overflow: clip }
.cutaway > svg { grid-area: 1 / 1; width: 100%; height: auto; overflow: visible; will-change: transform }

.step-mark { font: 600 20px var(--font-heading); fill: #fff; opacity: 0.25; text-anchor: end }

[data-metal=gold] { fill: var(--gold); stroke: #a8761a }
[data-metal=silver] { fill: #dde4ec; stroke: #7f8b9b }
[data-metal=copper] { fill: #dd8450; stroke: #8f4722 }
.loaf { fill: #ecc07e; stroke: #8d5a26 }

/* The game moves four times a second, and the browser fills in the frames between. */
.porter { transition: transform 260ms linear }
.tunic { fill: var(--team, #b9b0a4); stroke: #0007; stroke-width: 0.8 }
.leg { stroke: #231a1c; stroke-width: 3.5; stroke-linecap: round; transform-origin: 0 -12px; rotate: 9deg }
.leg.other { rotate: -9deg }
.walking .leg { animation: stride 280ms ease-in-out infinite alternate }
.walking .leg.other { animation-direction: alternate-reverse }

@keyframes stride { from { rotate: 28deg } to { rotate: -28deg } }

@media (prefers-reduced-motion: reduce) {
  .cutaway * { animation: none !important }
}

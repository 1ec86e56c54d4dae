/* The window is filled by a bar along the top, and the depths, which scroll beneath it. */
.game {
  display: grid;
  grid-template: "bar" auto "depths" minmax(0, 1fr) / minmax(0, 1fr);
  height: 100dvh;
}

.bar { grid-area: bar; padding: 0.5rem 1rem; background: var(--ink) }
.depths { grid-area: depths; overflow: hidden auto; background: #2c191d }

.cutaway { --plaque-width: 13.5rem }
.plaques { position: relative; grid-area: 1 / 2 }

.plaque {
  position: absolute;
  inset-inline: 0 0.6rem;
  translate: 0 -50%;
  display: grid;
  gap: 0.15rem;
  padding: 0.45rem 0.6rem 0.55rem;
  border-radius: var(--radius);
  background: #17120fdb;
  font-size: 0.8rem;
  line-height: 1.3;
  scroll-margin-block: 35dvh;
}

.plaque h2 { font-size: 1.1rem }
.plaque.unreached { background: #17120f80 }
.plaque.bottleneck { outline: 2px solid var(--alarm) }
.plaque .treasure { color: var(--gold) }
.plaque .food { display: flex; justify-content: space-between; color: var(--bread) }
.plaque .stock svg { margin-right: 0.25rem }
.plaque .cost { color: var(--muted-foreground); text-decoration: underline dotted; cursor: help }
.works { display: flex; flex-wrap: wrap; gap: 0.25rem; margin-top: 0.15rem; outline: none }
.works button.order { flex: 1 1 100%; min-height: 1.7rem; padding: 0 0.45rem; font-size: inherit }
.works .what { display: flex; align-items: center; gap: 0.35rem; white-space: nowrap }

/* There's no room for a third row, so Sell shares the next hoist's. */
.works button.order:has(+ .short) { flex-basis: 0; gap: 0.15rem }
.works button.order:has(+ .short) .price svg { display: none }
.works button.order.short { flex: none; justify-content: center }

/* A plaque has to fit beside its level, however small the picture gets. */
.depths { container-type: inline-size }

@container (max-width: 50rem) {
  .cutaway { --plaque-width: 9.2rem }
  .plaque { inset-inline: 0 0.25rem; gap: 0; padding: 0.1rem 0.35rem 0.2rem; font-size: 0.68rem; line-height: 1.15 }
  .plaque h2 { font-size: 0.82rem; line-height: 1.15 }
  .plaque .wide-only { display: none }
  .works { flex-wrap: nowrap; margin-top: 0.1rem }
  .works button.order { flex-basis: auto; gap: 0.15rem; min-height: 1.3rem; padding: 0 0.2rem }
  .works .price svg { display: none }
  .works button.order.sell { flex: 1; justify-content: center }

  /* Three buttons fit in a row only with their icons above their prices. */
  .works:has(> :nth-child(3)) button.order:not(.sell) { flex: 1; flex-direction: column; justify-content: center; gap: 0; line-height: 0.9 }
}

/* On a phone the plaques have a narrow column. The picture stays tall enough for them, so on the
   smallest they lie over the far side of the stair tower, but never over a room or a hoist. */
@container (max-width: 34rem) {
  .cutaway { --plaque-width: 6.5rem }
  .cutaway > svg { width: max(100% + 0.75rem, 16.5rem); max-width: none; margin-left: -0.4rem }

  .plaque { inset-inline: 0 0.1rem; padding: 0.05rem 0.2rem 0.15rem; font-size: 0.64rem; line-height: 1.1 }
  .plaque h2 { font-size: 0.75rem; white-space: nowrap }
  .plaque .treasure { line-height: 1 }
  .plaque .stock svg { margin-right: 0.15rem }
  .works { gap: 0.15rem }
  .works button.order { gap: 0; padding-inline: 0.1rem }
}

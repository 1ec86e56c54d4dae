/* The switch stays in sight however the office is scrolled. */
.drafting-switch {
  position: sticky;
  top: 0;
  z-index: 2;
  display: flex;
  align-items: center;
  justify-content: space-between;
  gap: 0.75rem;
  min-height: 2.4rem;
  margin: 0 -0.75rem 0.25rem;
  padding-inline: 0.75rem;
  background: var(--ink);
}

.drafting-switch label { white-space: nowrap }
.drafting-switch p { font-size: 0.8rem; line-height: 1.15; text-align: end; color: var(--muted-foreground) }
.drafting-switch [data-mode=running] { color: var(--gold) }
.drafting-switch [data-mode=stuck] { color: var(--alarm) }
.drafting-switch [data-mode=drafting], .drafting .holdup { color: var(--blueprint) }

/* A control that adds a step is blue, so that it can't be taken for one that spends. */
.drafting .drafting-switch { background: #15304d }
.drafting button.order[aria-disabled=false] { border: 1px dashed var(--blueprint); background-color: #15304d; color: #e8f3ff }
.drafting button.order[aria-disabled=false]:hover { background-color: #20466e }

:is(.plan, .ten-minutes) > header { display: flex; align-items: center; justify-content: space-between }
.plan > header button { min-width: 6rem }
.plan p.next { color: var(--foreground) }
.game p.next[data-mode=stuck] { color: var(--alarm) }
.plan .price { color: var(--gold) }

.steps { gap: 0.25rem; outline: none }
.steps > li { gap: 0.15rem; padding: 0.15rem; background: var(--ink) }
.step { display: grid; flex: 1; grid-template-columns: minmax(0, 1fr) auto auto; align-items: center; gap: 0.35rem; font-size: 0.85rem; line-height: 1.2 }
.step small { display: block; font-size: 0.72rem }
.step .when { color: var(--muted-foreground) }

/* The columns stay still while their figures are being worked out. */
.ten-minutes table { table-layout: fixed }

.steps-done { display: grid; gap: 0.15rem; margin: 0; padding: 0; font-size: 0.8rem; color: var(--muted-foreground) }
.steps-done li { display: flex; align-items: start; justify-content: space-between; gap: 0.75rem }
.steps-done .price { font-weight: 400; color: inherit }

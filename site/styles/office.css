/* An order's button is gold when it can be afforded, and until then fills from the left. */
button.order {
  display: flex;
  justify-content: space-between;
  gap: 0.5rem;
  height: auto;
  min-height: 2rem;
  padding: 0.25rem 0.6rem;
  border: 1px solid #f5c54280;
  background-color: #3d2f14;
  background-repeat: no-repeat;
  color: #fff3d6;
  text-align: start;
  white-space: normal;
}

button.order[aria-disabled=false]:hover { background-color: #594315 }
button.order[aria-disabled=true] {
  border-color: #ffffff1f;
  background-color: #1d1815;
  background-image: linear-gradient(#f5c5421c, #f5c5421c);
  color: #b1a698;
  opacity: 1;
}

.price { display: inline-flex; align-items: center; gap: 0.2rem; font-weight: 650; white-space: nowrap }
[aria-disabled=false] > .price { color: var(--gold) }

.office .stack { --gap: 0.6rem; outline: none }

.crew {
  display: grid;
  gap: 0.35rem;
  padding: 0.4rem 0.7rem 0.6rem;
  border-left: 4px solid var(--team);
  border-radius: var(--radius);
  background: #251e1a;
}

.crew header { display: flex; align-items: center; gap: 0.6rem }
.crew header button { margin-left: auto }
.crew h3 { font-size: 1.15rem; color: var(--team) }
.holdup { padding: 0.05rem 0.5rem; border-radius: 1rem; background: #ffffff14; font-size: 0.75rem }
[data-holdup=no_food] { color: var(--alarm) }
[data-holdup=no_hands] { color: var(--gold) }

.setting { display: grid; grid-template-columns: minmax(0, 1fr) minmax(0, 1fr); align-items: center; gap: 0.25rem; font-weight: 500 }
.setting small { display: block; font-size: 0.72rem; font-weight: 400; line-height: 1.1; color: var(--muted-foreground) }

.setting select { height: 2rem; min-height: 0; padding-block: 0 }
.hiring { display: grid; grid-template-columns: auto 1fr; gap: 0.25rem }
.hiring .order { gap: 0.2rem; padding-inline: 0.45rem; font-size: 0.8rem }
.capacity, .caution { font-size: 0.78rem; color: var(--muted-foreground) }
.capacity b { color: var(--foreground) }
.caution { color: var(--alarm) }

.accounts { display: grid; gap: 0.2rem }
.accounts > div { display: flex; justify-content: space-between; gap: 2rem }
.accounts dt { color: var(--muted-foreground); font-weight: 400 }
.accounts .total { padding-top: 0.2rem; border-top: 1px solid var(--border); font-weight: 650 }

.order small { display: block; font-size: 0.75rem; font-weight: 400; color: inherit; opacity: 0.8 }
.supply, .book { display: grid; grid-template-columns: minmax(0, 1fr); gap: 0.3rem; padding: 0.6rem 0.7rem; border-radius: var(--radius); background: #251e1a }
.book :is(td, th) { height: auto; padding: 0.25rem 0.4rem; font-size: 0.82rem }
.supply p, .book p { font-size: 0.8rem; color: var(--muted-foreground) }

/* His note keeps one height, so the controls below it stay still when it changes. */
.foreman {
  display: grid;
  grid-template-rows: 1.2rem auto 1fr auto;
  gap: 0.2rem;
  min-height: 13.2rem;
  padding: 0.55rem 0.75rem 0.7rem;
  border-radius: var(--radius);
  background: #efe0bd;
  color: #33241a;
  outline: none;
}

.foreman header { display: flex; align-items: center; justify-content: space-between; color: #9c3520 }
.foreman header span { font-size: 0.7rem; font-weight: 700; letter-spacing: 0.08em; text-transform: uppercase }
.foreman .link { font-size: 0.78rem; color: inherit }
.foreman h2 { font-size: 1.15rem; line-height: 1.15 }
.foreman p { font-size: 0.82rem; line-height: 1.3 }
.remedies { display: grid; grid-auto-flow: column; grid-auto-columns: minmax(0, 1fr); gap: 0.35rem }
.foreman .seen-to { display: flex; align-items: center; gap: 0.35rem; font-size: 0.95rem; font-weight: 650; color: #15304d }
.remedies button.order:only-child { font-size: 1rem }
.remedies button.order { flex-direction: column; align-items: start; gap: 0.2rem; min-height: 5.2rem; padding: 0.4rem 0.5rem; font-size: 0.8rem; line-height: 1.2 }

/* Under the picture, the note has to leave room for the open tab. His last one never changes, so
   that keeps no room for remedies. */
@media (max-width: 56rem) {
  .foreman { grid-template-rows: 1rem auto auto 1fr; gap: 0.1rem; min-height: 7.5rem; padding: 0.25rem 0.5rem 0.35rem }
  .foreman.finished { min-height: 0 }
  .foreman h2 { font-size: 1rem }
  .foreman p { font-size: 0.75rem; line-height: 1.2 }
  .remedies { display: flex; gap: 0.25rem }
  .remedies button.order { flex: auto; justify-content: center; gap: 0; min-height: 0; padding: 0.1rem 0.35rem; font-size: 0.72rem; line-height: 1.1 }
  .remedies button.order:only-child { font-size: 0.9rem }
}

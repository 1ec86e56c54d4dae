/* The prologue is written on more sky, above the picture, so it covers nothing. */
.prologue { padding: 0.6rem 0.75rem 0.2rem; background: #7fbde0; color: #14283a; font-size: 0.85rem; line-height: 1.35 }
.prologue h2 { font-size: 1.1rem }

@media (min-width: 78rem) {
  .prologue { padding: 0.8rem max(1.1rem, 50% - 28.5rem) 0; font-size: 0.92rem }
  .prologue h2 { font-size: 1.2rem }
}

.toasts { --toasts-inset: auto auto 1rem 5rem }

@media (max-width: 56rem) {
  .toasts { --toasts-inset: auto 0.5rem 0.5rem 0.5rem }
}

dialog:is(.help, .celebration, .welcome, .sale) > * + * { margin-top: 0.75rem }
.help ul { display: grid; gap: 0.5rem; padding-left: 1.1rem; color: var(--muted-foreground) }
.help b { color: var(--foreground) }
.celebration > svg { display: block; width: 100%; height: auto; border-radius: var(--radius); background: linear-gradient(#7fbde0, #fbeec9) }
.welcome section { max-height: 28dvh; overflow: auto; padding: 0.4rem 0.6rem; border-radius: var(--radius); background: #ffffff0d }
.welcome h3 { font-size: 1rem }
.game .welcome :is(.accounts, .next) { margin-top: 0.75rem }
.welcome .counting { margin-top: 0.75rem; color: var(--muted-foreground); outline: none }
.counting progress { display: block; width: 100%; margin-top: 0.4rem }
.game .sale p:not(:empty) { margin-top: 0.75rem }
.sale [role=status] { color: var(--gold) }

@import "stet/look";

@palette { color: #0b6bb0 }

/* Blue is water, orange is a dry street, and purple is one that only an overlap cuts off. */
:root {
  --water: light-dark(#4ba3dd, #3f8fc7);
  --water-soft: light-dark(#dceefb, #12304a);
  --dry: light-dark(#c2410c, #fb923c);
  --dry-soft: light-dark(#ffedd5, #4a2410);
  --overlap: light-dark(#7e22ce, #d8b4fe);
  --overlap-soft: light-dark(#f3e8ff, #3b1d5c);
}

/* The diagram needs more width than the look gives a page. */
main.flow { max-width: 86rem }
@media (min-width: 64rem) { .shell > header { padding-inline: max(2.5rem, (100% - 81rem) / 2) } }

.account-link { margin-inline-start: auto; color: inherit; text-decoration: none; line-height: 1.2 }
.account-link small { display: block; color: var(--muted-foreground) }

/* A main column, with a panel beside it if there's room. */
.with-aside { display: grid; gap: 1.5rem; grid-template-columns: minmax(0, 1fr); align-items: start }
@media (min-width: 64rem) {
  .with-aside { grid-template-columns: minmax(0, 1fr) 22rem }
  .with-aside.aside-first { grid-template-columns: 22rem minmax(0, 1fr) }
}

.facts { --gap: 0.25rem }
.facts h2:not(:first-child) { margin-top: 1rem }
.version { margin-top: 0.5rem; padding-inline-start: 0.75rem; border-inline-start: 3px solid var(--water) }
.date-and-time { display: grid; gap: 0.75rem; grid-template-columns: 5fr 4fr }

/* Only the list scrolls, so the count and the buttons stay in sight however long it is. */
dialog:is(.network-warning, .revision)[open] { width: 52rem; display: flex; flex-direction: column; gap: 0.75rem }
dialog:is(.network-warning, .revision) > *, dialog.revision > .details > * { flex: none; margin: 0 }
dialog.network-warning > .affected-streets, dialog.revision > .details { flex: auto; min-height: 6rem; overflow: auto }

/* What people write may be long, or have no spaces. The look would cut a list's lines short. */
hgroup, .list, .followed, .timeline, .impact { overflow-wrap: anywhere }
:where(.list > li > div, .list > li > div > *) { white-space: normal; overflow: visible }
.advice { white-space: pre-line; overflow-wrap: anywhere }
.reference { color: var(--muted-foreground); font-weight: 400; white-space: nowrap }
.overlap-text { color: var(--overlap) }
.person { flex-wrap: wrap }
.person > div { flex: 1 1 14rem }
.person > .row { --gap: 0.25rem; flex: 0 1 auto; flex-wrap: wrap }
dialog.preview { width: 40rem }
.full-width { max-width: none }
.short-form { max-width: 28rem }
label input[role=combobox] { width: 100% }
.sign-in { width: 100%; max-width: 24rem; margin-inline: auto }
.signed-out { visibility: hidden }
.sign-in-again, .sign-in-dialog { width: 26rem; border: 0; background: none; box-shadow: none }
.sign-in-again[open] { display: grid; gap: 1rem }
.sign-in-again > .row { order: -1 }
.sign-in-again::backdrop { background: var(--background) }
fieldset[name=code] { display: contents }

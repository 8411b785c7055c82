@import "stet/look";

@palette { color: #0b6bb0 }

.account-link { margin-inline-start: auto; color: inherit; text-decoration: none; line-height: 1.2 }
.account-link small { display: block; color: var(--muted-foreground) }

/* A main column, with a panel beside it if there's room. */
.with-aside { display: grid; gap: 1.5rem; grid-template-columns: minmax(0, 1fr); align-items: start }
@media (min-width: 64rem) { .with-aside { grid-template-columns: minmax(0, 1fr) 22rem } }

.person { flex-wrap: wrap }
.person > .row { --gap: 0.25rem }
.short-form { max-width: 28rem }
.sign-in { width: 100%; max-width: 24rem; margin-inline: auto }
.signed-out { visibility: hidden }
.sign-in-again { width: 26rem; border: 0; background: none; box-shadow: none }
.sign-in-again[open] { display: grid; gap: 1rem }
.sign-in-again > .row { order: -1 }
.sign-in-again::backdrop { background: var(--background) }
fieldset[name=code] { display: contents }

@import "stet/look";
@import "./chart.css";

/* The build works out the page's colors from this steel blue. That leaves green, amber and red to say how things stand. */
@palette { color: #1d5fa8; gray: cool }

.sign-in { width: 100%; max-width: 24rem; margin-inline: auto }
.signed-out { visibility: hidden }
.sign-in-again { width: 26rem; border: 0; background: none; box-shadow: none }
.sign-in-again[open] { display: grid; gap: 1rem }
.sign-in-again > .row { order: -1 }
.sign-in-again::backdrop { background: var(--background) }
fieldset[name=code] { display: contents }

.narrow-form { max-width: 28rem }
.who { display: flex; align-items: center; gap: .5rem; color: inherit; text-decoration: none; line-height: 1.2 }
.who small { display: block; color: var(--muted-foreground) }

.mold-cards { display: grid; grid-template-columns: repeat(auto-fill, minmax(15rem, 1fr)); gap: 1rem }
.mold-card { display: grid; gap: .25rem; align-content: start; color: inherit; text-decoration: none }
.mold-card:hover { border-color: var(--ring) }

.workbench { display: grid; grid-template-columns: minmax(0, 1fr) 22rem; gap: 1.5rem; align-items: start }
.pair { display: grid; grid-template-columns: 1fr 1fr; gap: .75rem }
.pair input { width: 100%; min-width: 0 }
@media (max-width: 60rem) { .workbench { grid-template-columns: minmax(0, 1fr) } }
figure.card { margin: 0; display: grid; gap: .5rem }
.facts { font-size: .875em }

@import "stet/look";
@import "./chart.css";

/* The build works out the page's colors from this steel blue. That leaves green, amber and red to say how things stand. */
@palette { color: #1d5fa8; gray: cool }

.sign-in { width: 100%; max-width: 24rem; margin-inline: auto }
main.narrow { padding-top: min(10vh, 5rem) }
.signed-out { visibility: hidden }
.sign-in-again { width: 26rem; border: 0; background: none; box-shadow: none }
.sign-in-again[open] { display: grid; gap: 1rem }
.sign-in-again > .row { order: -1 }
.sign-in-again::backdrop { background: var(--background) }
fieldset[name=code] { display: contents }

nav .badge.to-decide { padding: 0 .45rem; border-radius: 1rem; background: var(--primary); color: var(--primary-foreground) }
.alert { max-width: none }
/* What people enter may have nowhere to break, as a part number doesn't. */
hgroup, .mold-card, .copy-form { overflow-wrap: anywhere }
.unbroken { white-space: nowrap }
.narrow-form { max-width: 28rem }
.who { display: flex; align-items: center; gap: .5rem; color: inherit; text-decoration: none; line-height: 1.2 }
.shell > header .who span { max-width: 14rem; overflow: hidden; text-overflow: ellipsis; white-space: nowrap }
.who small { display: block; color: var(--muted-foreground) }

header input[type=search] { width: 14rem }
.mold-cards { display: grid; grid-template-columns: repeat(auto-fill, minmax(15rem, 1fr)); gap: 1rem }
.mold-card h3 { margin: .5rem 0 0; font-size: 1.0625rem }
.mold-card p { margin: 0 }
.mold-card { display: grid; gap: .25rem; align-content: start; color: inherit; text-decoration: none }
.mold-card:hover { border-color: var(--ring) }

.workbench { display: grid; grid-template-columns: minmax(0, 1fr) 22rem; gap: 1.5rem; align-items: start }
.pair { display: grid; grid-template-columns: 1fr 1fr; gap: .75rem }
.pair input { width: 100%; min-width: 0 }
@media (max-width: 60rem) { .workbench { grid-template-columns: minmax(0, 1fr) } }
figure.card { margin: 0; display: grid; gap: .5rem }
.facts { display: flex; align-items: center; justify-content: space-between; min-height: 1.5rem; font-size: .875em }
figcaption { font-size: .875em }
.card h2 { font-size: 1rem }
.badge.large { font-size: .9375rem; padding: .35rem .8rem }

.verdict { display: grid; grid-template-columns: auto 1fr; gap: .125rem .5rem; align-items: center; padding: .75rem; border-radius: var(--radius) }
.verdict p { grid-column: 2; margin: 0; color: var(--foreground) }
.verdict.inside { background: var(--success-soft); color: var(--success) }
.verdict.outside { background: var(--warning-soft); color: var(--warning) }
.verdict.caution { background: var(--destructive-soft); color: var(--destructive) }

/* It stays in sight, under the top bar, however far the screen is scrolled. */
.out-of-touch { position: sticky; top: 4rem; z-index: 5; display: flex; align-items: center; gap: .625rem; padding: .75rem 1rem; border-radius: var(--radius); background: var(--warning-soft); box-shadow: inset 0 0 0 2px var(--warning-mark) }
.out-of-touch p { max-width: none; margin: 0 }
.out-of-touch :is(svg, strong) { flex: none; color: var(--warning) }

.run-status { display: flex; flex-wrap: wrap; align-items: center; justify-content: space-between; gap: .5rem 1rem; padding: .75rem 1rem; border-radius: var(--radius); background: var(--secondary); overflow-wrap: anywhere }
.run-status p { max-width: none; margin: 0 }
.run-status .headline { display: flex; flex-wrap: wrap; gap: 0 .625rem; font-size: 1.125em; font-weight: 600 }
.run-status strong { display: inline-flex; align-items: center; gap: .375rem; color: var(--muted-foreground) }
.run-status button:not(.primary, :hover) { background: var(--card); box-shadow: inset 0 0 0 1px var(--input) }
.run-status.running { background: var(--success-soft) }
.run-status.running strong { color: var(--success) }
.run-status.unconfirmed { background: var(--warning-soft) }
.run-status.unconfirmed strong { color: var(--warning) }
.run-status.stop { background: var(--destructive-soft); box-shadow: inset 0 0 0 2px var(--destructive) }
.run-status.stop strong { color: var(--destructive) }
.mold-card .run-status { margin-top: .25rem; padding: .5rem .625rem; font-size: .875em }
.setting-runs li small { white-space: normal; overflow-wrap: anywhere }
.signed { display: inline-grid; max-width: 12rem; white-space: normal; overflow-wrap: anywhere }
.signed small { white-space: nowrap }
.stops .run-status { justify-content: start }
.stops a { order: -1; font-size: 1.25rem; font-weight: 700 }

.history { margin: 0; padding: 0; list-style: none }
.history li { position: relative; margin: 0 0 0 .25rem; padding: 0 0 1rem 1rem; border-left: 2px solid var(--border); overflow-wrap: anywhere }
.history li:last-child { padding-bottom: 0; border-color: transparent }
.history li::before { content: ""; position: absolute; left: -6px; top: .35rem; width: 10px; height: 10px; border-radius: 50%; background: var(--input) }
.history p { margin: 0 }
.history blockquote { margin: .25rem 0; padding: .4rem .6rem; border: 0; border-radius: var(--radius); background: var(--muted); color: inherit; white-space: pre-line }
:is(.rejections, .defect) { padding: .75rem; border-radius: var(--radius); background: var(--destructive-soft) }
:is(.rejections, .defect) h2 { color: var(--destructive) }
:is(.rejections, .defect) blockquote { background: var(--background) }
.tight { --gap: .5rem }
.tight:empty { position: absolute }

tr:has(.withdrawn) { color: var(--muted-foreground) }
dialog figure { display: grid; gap: .375rem; margin: 0 }
dialog .thumbnail { max-height: 13rem }
.consequences { padding: .75rem; border-radius: var(--radius); background: var(--destructive-soft) }
.consequences p { max-height: 8rem; overflow: auto; margin: .25rem 0 0; overflow-wrap: anywhere }
.consequences strong { color: var(--destructive) }
.copies { padding: .75rem; border-radius: var(--radius); background: var(--warning-soft); overflow-wrap: anywhere }
.copies strong { color: var(--warning) }
:is(.consequences, .copies) ul { max-height: 8rem; overflow: auto; margin: .25rem 0 0 }

.lanes { display: grid; grid-template-columns: repeat(auto-fit, minmax(min(18rem, 100%), 1fr)); gap: 1rem }
.lane { display: grid; gap: .625rem; align-content: start; padding: .75rem; border-radius: calc(var(--radius) * 1.5); background: var(--secondary) }
.lane h2 { display: flex; align-items: center; gap: .5rem; margin: .125rem .25rem; font-size: .9375rem }
.lane h2 svg { width: 1.125rem }
.lane .count { margin-inline-start: auto; color: var(--muted-foreground) }
.lane .empty { padding: .75rem 1rem }
.ticket { display: grid; grid-template-columns: minmax(0, 1fr) 7.5rem; gap: .125rem .75rem; padding: .875rem; color: inherit; text-decoration: none; overflow-wrap: anywhere }
.ticket:hover { border-color: var(--ring) }
.ticket p { margin: 0 }
.ticket h3 { font-size: 1.0625rem }
.ticket .thumbnail { grid-row: span 2; align-self: start }
.ticket .thumbnail .pin { scale: 4.5 }
.ticket .thumbnail .dot { stroke: none }
.ticket .where { font-size: .8125rem; color: var(--muted-foreground) }
.ticket :is(.flag, .caveat) { grid-column: 1 / -1; display: flex; align-items: center; gap: .375rem; margin-top: .25rem; font-size: .8125rem; color: var(--destructive) }
.ticket .flag { padding: .25rem .5rem; border-radius: var(--radius); background: var(--destructive-soft); font-weight: 600 }
.ticket footer { grid-column: 1 / -1; display: flex; flex-wrap: wrap; gap: .25rem .5rem; align-items: center; justify-content: space-between; margin-top: .5rem }

.request-columns { --gap: 1rem 3rem }
.request-list li { position: relative }
.request-list a { color: inherit; font-weight: 600; text-decoration: none }
.request-list a::after { content: ""; position: absolute; inset: 0 }
.request-list a:hover { color: var(--primary-text) }
.request-list small { overflow-wrap: anywhere }

.roles { display: grid; grid-template-columns: auto 1fr; gap: .25rem .75rem; margin: 0; font-size: .8125rem }
.roles dt { font-weight: 600; color: inherit }
.roles dd { margin: 0; color: var(--muted-foreground) }
.emblem { width: 100%; padding: .75rem 1.5rem; border-radius: var(--radius); background: var(--muted) }

# Molding settings

A plastics plant's settings board. Engineers record trials of each mold, and the app draws the outline around the good ones. A technician asks for a temperature and a pressure by typing them or clicking the chart. A shift lead may approve a point that's inside the outline, and one that's outside shows the nearest good trial and waits for an engineer. Withdrawing a trial flags the approvals that depended on it. NOTES.md has the rules in full.

## Starting it
It needs Stet, and Node 22.15 or later.

    ADMIN_EMAIL=you@example.com ADMIN_PASSWORD='a long password' stet run --watch

Sign in at http://127.0.0.1:8081, add a mold, and record a few trials. Nobody can join uninvited or decide their own request, so invite a technician and a shift lead under People. `stet run` prints their mail instead of sending it.

Before a change lands, run `stet prove --thorough` and `stet test --thorough --scripts`. If you change a saved type, run `stet accept` too.

## What's proved
Of every change that the server can make, whoever calls it and whatever their screen showed:
- Only an engineer or an admin approves, declines or revokes a request that's outside the outline as it is at that moment.
- Nobody decides their own request, and a technician decides none.
- An approval records what it rests on. It's never left standing once that's gone, and is never flagged while that holds. So one that was given inside the outline, and still stands, is inside today's. The code and the proof share one definition of what an approval rests on, and that it matches NOTES.md is only tested.
- Only an engineer or an admin changes a mold or its trials. A trial is never edited or deleted, and stays withdrawn.
- A request's setting never changes, its history only grows, each entry has the account of whoever made it, and a closed request stays closed.

Of the geometry:
- "Inside" is exactly the convex hull of the good trials that stand, edges included. That holds for none, one, repeats and trials in a row.
- No good trial is nearer than the one that's called nearest. The formula for distance is only tested, and so is the choice in a tie.

The proofs take Stet's store and accounts on trust.

## What's only tested
- Everything on the page. The outline is drawn by other code than decides what's inside, and a test compares the two on generated trials.
- That what's allowed goes through, and saves what was entered. Also the wording of refusals, the reasons that are required, and the warning about a bad trial.
- That a decision is refused if the screen was out of date, and what happens in a race, a lost reply or a restart.
- That a visitor sees nothing, and only an admin sees email addresses. Everyone who's signed in may read every mold, trial and request, so no table is private.

## The code
- share/ has the geometry, trials and requests, which the server and the page both use. Start with outline.stet.
- src/ is the server. state.stet has what's saved, mold_rules.stet and request_rules.stet the rules about it, and access.stet who may do what. The .tests files play scenes against the real server and page.
- site/ is the page, which starts in site/src/app.stet.

The tables, tabs, dialogs, menus, toasts and tooltips are Stet's own. It has no part for charts, so that's plain SVG. extra/zoomable was left out, since it would push the axes out of sight, and a click on the chart already picks a setting. The chart fits itself to its points instead.

## Putting it online
Stet's pages are experimental, and `stet doc KNOWN.pages` lists their known bugs.

For a hosting service, run `stet release --verify --target x86_64-linux-gnu` and then `stet deploy docker`, which adds a Dockerfile and out/backup. Ship everything in out/, and give it these settings. `stet doc DEPLOY BACKUPS` has the rest.
- HOST=0.0.0.0 serves other machines, and PORT is 8080 by default. HOSTS lists the names that people call it by, separated by commas, such as notes.example.com or a router's nas.lan or nas.fritz.box. The server refuses any other, apart from an address or a local name such as localhost.
- STET_BEHIND_PROXY=https says that a proxy in front of it handles TLS. With no proxy, as on a local network, set it to `none`. Passwords and cookies then travel unencrypted.
- DATA is the folder that it saves in, which has to be on a disk that lasts. After the first start, set DATA_THERE=1, so that it won't start empty if that disk is missing. Back it up with `out/backup --from FOLDER --to NEW_FOLDER`, and never with cp.
- ADMIN_EMAIL and ADMIN_PASSWORD add an admin. Use an address that's yours, since its mail can reset the password. An admin can demote or disable any other. If no admin can sign in, a new address adds another.
- SMTP is the mail relay's HOST:PORT, and SMTP_LOGIN is user:password@HOST if it needs a login. MAIL_FROM is the sender's address, and SITE_URL is where a mail's links lead.

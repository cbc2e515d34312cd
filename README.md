# Molding settings

A plastics plant's settings board. Engineers record trials of each mold, and the app draws the outline around the good ones. A technician asks for a temperature and a pressure by typing them or clicking the chart. A shift lead may approve a point that's inside the outline, and one that's outside shows the nearest good trial and waits for an engineer. An approval is flagged when a trial that it depended on is withdrawn, even if only to outweigh a bad one, when a new bad trial is as near to it as any good one, when another approval of its setting is revoked, or when a run of that setting ends with a defect.

Anyone may start a production run from an approval, and end it with a report. Each mold says what it's running, or Stop if that approval no longer stands, and an engineer may record an ended run as a trial. A screen that loses touch with the server warns of it within a minute, and says Not confirmed in place of Running.

For a second tool from the same drawing, an engineer presses Copy on a mold's screen. The new mold starts with the trials that stand, and none of the requests, approvals or runs. The original's resin has to be filled in before its trials can be copied. An earlier release didn't ask for that, and the copies that it saved stay as they are. So those may have one set of trials under two resins, or under a blank one that can still be filled in with any, and nothing points them out.

NOTES.md has the rules in full.

## Starting it
It needs Stet, and Node 22.15 or later.

    ADMIN_EMAIL=you@example.com ADMIN_PASSWORD='a long password' stet run --watch

Sign in at http://127.0.0.1:8081, add a mold, and record a few trials. Nobody can join uninvited or decide their own request, so invite a technician and a shift lead under People. `stet run` prints their mail instead of sending it.

Before a change lands, run `stet prove --thorough` and `stet test --thorough --scripts`. If you change a saved type, run `stet accept` too.

## What's proved
Here "engineer" includes admins. An approval *stands* until it's flagged or revoked, and a trial until it's withdrawn.

### Of every change that the server can make
These hold whoever calls it, and whatever their screen showed.

Approvals and flags:
- Only an engineer approves, declines or revokes a request that's outside the outline as it is at that moment.
- Nobody decides their own request, and a technician decides none.
- An approval never stands once the trials that it rests on are gone. So one that was given inside the outline, and still stands, is inside today's.
- It rests on just the good trials that NOTES.md says, however many come and go. src/dependence.stet states that rule apart from the code, and proves that the two agree.
- Of two approvals that this release gives on the same trials, the one inside the outline never loses what it rests on before the one outside does.
- A withdrawal flags each standing approval that it exposes to a bad trial: one that's now at least as near as every good trial, and wasn't just before. So no withdrawal brings a first warning to an approval and leaves it standing, and withdrawing a bad trial exposes none.
- A new bad trial flags each standing approval on its mold that no good trial is nearer to. A revocation, or a run that ends with a defect, leaves no approval of that setting standing on that mold.
- Nothing else flags an approval. A flag names the bad trial, revocation or run that has just caused it, or else a withdrawn trial, if the approval has lost what it rested on or has just been exposed.

Molds and trials:
- Only an engineer changes a mold or its trials. A mold is never deleted. A trial is never edited or deleted, and one that's withdrawn stays withdrawn.
- Once a mold has a trial or a request, its resin never changes, unless it was blank.
- A copied trial has the setting, result and note of the trial that it names, which stood when it was copied. Copied trials go only to a new mold, and the original is left as it was. A mold that gets any has the original's resin, which isn't blank, so neither resin can change afterward.

Requests:
- A request starts out waiting, and its mold and setting never change. So no approval is copied or moved to another mold.
- Its history only grows, each entry has the account of whoever made it, and a closed request stays closed.
- Nobody adds a request that leaves them with over 200 waiting.

Runs:
- A run starts only on an approval that stands at that moment, and has its mold and setting. A mold never has two runs going.
- A run records the accounts that started and ended it. It ends once, and is never otherwise edited, or deleted.
- A run that ends with Good parts has at least one good part, and one with a defect at least one scrapped.
- A trial that's recorded from a run has that run's mold, setting and result. No run is recorded twice, even if its trial is withdrawn.

Also, only an admin sets someone else's name, and no note has over 500 characters.

### Of each action that people have today
An action that's added later would need proofs of its own. "Just when" means that it's accepted then, and refused otherwise.

- **Asking** is accepted just when the mold exists, that person has no request waiting or flagged for that setting on that mold, and they have fewer than 200 waiting. They can cancel their request just while it waits.
- **Deciding** is accepted just when the person may decide, the request's status allows it, any reason that's needed is given, and their screen was up to date.
  - A screen is up to date if it has the request's whole history, and is right about whether it's inside, its nearest good trial if it's outside, and the warning about a bad trial. It also has to be right about how often that setting has been declined or revoked, and how often it has run with a defect.
  - Every decision needs a reason, except approving a setting that's inside, has no warning, and has never been declined, revoked or run with a defect on that mold.
  - An approval outside the outline depends on the trial that the screen named as nearest.
- **Recording a trial** is always open to an engineer, on any mold that exists. So is **withdrawing** one that stands, given a reason. A withdrawal changes only that trial and the approvals that it flags, and each flag names it. Neither action changes another mold.
- All of those save what was entered, and none changes a mold's name, part or resin. Asking, canceling and deciding change no trial.
- A trial or a decision changes no other request than those that it flags, and declining flags nothing. Each flag has the name and the note of whoever caused it.
- **Starting a run** is open to anyone, just when its request stands approved and its mold has no run going. So is **ending** it, just while it's going, with counts that fit its result. Neither changes a mold or its trials, so neither changes an outline.
- A run's report is saved as it was entered. A defect flags just the standing approvals of that setting on that mold, with the report's name and note. Any other result changes no request.
- **Recording a run as a trial** is for engineers alone. It's accepted just when the run has ended, made parts and hasn't been recorded, and a good run whose approval doesn't stand is given a note. It flags just what any such trial would.
- **A copy** that's saved has the name, part and resin that were entered. It has one trial for each of the original's that stands, in the same order and in the copier's name. It changes no other mold, and no request or run.
- **Any other new mold** has the name, part and resin that were entered, and no trials.
- **Editing a mold** keeps its trials and approvals.

### Of what a screen is sent
- A request's screen gets that request's setting and history, and its mold's trials.
- Its status there is Approved just while its approval stands, and Flagged just while it's flagged. One that waits is for a shift lead just when it's inside, and otherwise for an engineer.
- A mold's screen and its requests' screens get the run that the mold has going, if there is one. That run is Running just while its own approval stands.

Lists, cards and the board work out a status with the same proved code, but that they use the right request, run and mold is only tested. So is the cause that comes with Stop.

### Of the geometry
- "Inside" is exactly the convex hull of the good trials that stand, edges included. That holds with no trials, with one, with repeats and with trials in a row.
- The outline's corners are good trials, and enclose exactly the settings that are inside.
- No good trial is nearer by a straight line than the one that's called nearest, and in a tie it's the earlier.
- There's a warning just when a standing bad trial is at least as near as every good one, or there's a bad one and no good one. It names a nearest bad trial.

These hold of whichever trials the geometry is given. A decision is proved to use its own mold's. That a chart or a card is drawn from the right trials is only tested.

### Where the proofs stop
- They take Stet's store and accounts on trust, including who is calling and their role. To them each account is a person, so someone with two could decide their own request.
- They're about calls that return. That none panics is only tested.
- They leave out the server's limits. One change can write 64 MiB, so a withdrawal, a bad trial, a revocation or a defect that would flag too many approvals is refused whole. If each request, approval and flag has the longest note, that's somewhere between 10,000 and 12,000 on one mold.
- They know a screen only by what it sends back. That the page sends back what it showed is only tested.
- A screen shows what it was last sent. One that loses its connection can go on saying Running for 45 seconds. That it then warns, says Not confirmed and later catches up is only tested. That it does so as a sleeping device wakes was only tried by hand.
- They cover the changes that this build makes. Of rows that another build saved, the server checks only that no approval has lost the trials that it rests on, as it starts. So an approval that an earlier release left standing after a bad trial, a revocation or a withdrawal that exposed it still stands.

## What's checked as it runs
- A setting's range and the length of each text are checked as a call is read, and a call may have 64 KiB in all.
- The store refuses a second mold with the same name, whatever its capitals. That extra spaces, invisible characters, a blank Braille cell or one of the dashes in NOTES.md don't make a new name is only tested, and so is refusing a name with nothing visible. Other look-alikes are allowed, such as a Cyrillic М for an M, or an O for a 0. Molds that an earlier release gave twin names keep them until they're renamed.
- That a copy starts with no requests is checked each time that one is saved.
- The rules in `State.rules` and `State.invariants` are checked at each change, as well as proved.

## What's only tested
- Everything on the page, including where the outline's corners and the trials are put on the chart, and that its labels don't cover one another. Their room is reckoned from a typical letter's width, so a very wide font could still make two touch.
- What a search of the trials finds, and what the board, a mold's chart, the log and a withdrawal's preview list, including a trial's copies, and the wording of refusals.
- Which runs head the board, which a mold or a request lists, their totals, and which defect is shown as the latest.
- Which five declined or revoked requests a screen lists, and how many flags an engineer is told of.
- That an earlier release's data opens with every status as it was. src/earlier_data/, src/data_before_runs/ and src/data_with_faults/ are such stores.
- That the lists don't hold every past request or run in memory. A search of the log still reads all the requests, and a request's screen all the runs of its setting, which takes 25 ms for 30,000.
- That an engineer can add, copy or edit a mold, that an edit saves what was typed, and all that's done to accounts.
- What happens in a race, a lost reply, a restart or a power cut. Each race is run about 200 times, with varied timing.
- That a visitor sees nothing, and only an admin sees email addresses. Everyone who's signed in may read every mold, trial, request and run, so no table is private.

src/model.tests is a plain plant that's written from NOTES.md, with its own geometry. The mutations are compared with it over 500 steps at a time, and the running server over 200, and with three people acting at once.

## The code
- share/ has the geometry, trials, requests and runs, which the server and the page both use. Start with outline.stet.
- src/ is the server. state.stet has what's saved, mold_rules.stet, request_rules.stet, run_rules.stet and flag_rules.stet the rules about it, and access.stet who may do what. Most of the .tests files play scenes against the real server and page.
- site/ is the page, which starts in site/src/app.stet. Its contact_warning.stet listens for the pulse that src/contact.stet sends.

The tables, tabs, dialogs, menus, toasts and tooltips are Stet's own. It has no part for charts, so that's plain SVG. extra/zoomable was left out, since it would push the axes out of sight, and a click on the chart already picks a setting. The chart fits itself to its points instead.

## Putting it online
Stet's pages are experimental, and `stet doc KNOWN.pages` lists their known bugs.

For a hosting service, run `stet release --verify --target x86_64-linux-gnu` and then `stet deploy docker`, which adds a Dockerfile and out/backup. Ship everything in out/, and give it these settings. `stet doc DEPLOY BACKUPS` has the rest.
- HOST=0.0.0.0 serves other machines, and PORT is 8080 by default. HOSTS lists the names that people call it by, separated by commas, such as notes.example.com or a router's nas.lan or nas.fritz.box. The server refuses any other, apart from an address or a local name such as localhost.
- STET_BEHIND_PROXY=https says that a proxy in front of it handles TLS. With no proxy, as on a local network, set it to `none`. Passwords and cookies then travel unencrypted.
- DATA is the folder that it saves in, which has to be on a disk that lasts. After the first start, set DATA_THERE=1, so that it won't start empty if that disk is missing. Back it up with `out/backup --from FOLDER --to NEW_FOLDER`, and never with cp. Do that before an upgrade, since a release from before copies can't open data that has a copied trial.
- ADMIN_EMAIL and ADMIN_PASSWORD add an admin. Use an address that's yours, since its mail can reset the password. An admin can demote or disable any other. If no admin can sign in, a new address adds another.
- SMTP is the mail relay's HOST:PORT, and SMTP_LOGIN is user:password@HOST if it needs a login. MAIL_FROM is the sender's address, and SITE_URL is where a mail's links lead.

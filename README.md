# Molding settings

This is a plastics plant's board for approving the temperature and pressure that a mold runs at. Engineers record trials of each mold, and the app draws an outline around the good ones. A technician asks for a setting. A shift lead may approve it if it's inside the outline, and otherwise it waits for an engineer.

Anyone may start a production run from an approval, and end it with a report. If a withdrawn trial, a bad trial, a revocation or a defect later puts that approval in doubt, it's flagged, and its run says Stop. An engineer can also record a run as a trial, and copy a mold's trials to a second tool. NOTES.md has the detailed rules.

## Try it
You need Stet, and Node 22.15 or later. In a fresh checkout, run:

    ADMIN_EMAIL=you@example.com ADMIN_PASSWORD='a long password' stet run

1. Open http://127.0.0.1:8080, and sign in with that address and password. You're an admin, and may do all that an engineer may.
2. Under Molds, press **Add a mold**. Enter the name M-1, the part Cap and the resin PP, and press **Add mold**.
3. Under **New trial**, record three trials with the result Good parts: 200 °C at 60 MPa, 240 °C at 60 MPa, and 220 °C at 100 MPa. The chart draws a triangle.
4. Under People, invite Tom (tom@example.com) as a technician, and Lee (lee@example.com) as a shift lead. No mail is sent. The terminal prints each link instead, below a line that says `mail: not sent`.
5. Open Tom's link, set a password, press **Sign in with it**, and sign in as Tom.
6. Open M-1, enter 220 °C and 80 MPa, and press **Send to a shift lead**. That's request R1. Open M-1 again, enter 250 °C and 60 MPa, and press **Send to an engineer**. That's R2.
7. Open Lee's link, and sign in as Lee in the same way. On the board, open R1 and press **Approve**. Its history says "Lee approved it, inside the outline".
8. Go back to the board, and open R2. It says "Waiting for an engineer" and "The nearest good trial is T2, at 240 °C, 60 MPa." Lee has no button to approve it.

## Limits
- A decline doesn't stop a run of that setting. To stop it, revoke its approval too.
- Only someone who could approve a request can revoke it. So a shift lead can't revoke one outside the outline, and nobody can revoke their own.
- A defect can't be added to a run that has ended, though an engineer can record a bad trial by hand.
- A copy knows nothing of its original's runs, unless they were recorded as trials.
- A trial can be withdrawn before its preview has loaded, so the engineer may not see which approvals, run and copies it concerns.
- A disabled admin's invitations still work, until they expire or are deleted under People.
- Each account counts as a person, so someone with two could decide their own request.
- A screen that loses its connection can go on saying Running for 45 seconds. It then warns, and says Not confirmed.
- Molds can have look-alike names, such as with a Cyrillic М for an M, or an O for a 0.
- A call may have 64 KiB, and a change may write 64 MiB. One that would flag too many approvals is refused whole. With the longest notes, that's somewhere between 10,000 and 12,000 on one mold.
- A search of the requests reads them all. A request's screen reads all the runs of its setting, which takes 25 ms for 30,000.
- In a very wide font, two labels on a chart could touch.

What an earlier release saved stays as it is:
- An approval that it left standing after a bad trial, a revocation or a withdrawal still stands. Only that request's own screen warns.
- Its copies may have one set of trials under two resins, or under a blank one that can still be filled in with any. Nothing points them out.
- Molds that it gave twin names keep them until they're renamed.

## What's proved
Here "engineer" includes admins. An approval *stands* until it's flagged or revoked, and a trial until it's withdrawn.

These hold of every change that the server can make, whoever calls it and whatever their screen showed:
- Only an engineer decides a request that's outside the outline as it is at that moment. Nobody decides their own, and a technician decides none.
- No approval stands once the trials that it rests on are gone, so one that was given inside the outline, and stands, is still inside.
- An approval is flagged for each cause that NOTES.md lists, and for nothing else.
- Only an engineer changes a mold or its trials. No trial is edited or deleted, and a request's history only grows. Each entry has the account of whoever made it.
- Once a mold has a trial or a request, it keeps its resin, unless that was blank. A copied trial is true to its original, and has the same named resin.
- A run starts only on an approval that stands, and ends once. A mold never has two going, and no run is recorded as a trial twice.

These hold of today's actions and screens, and a new one would need proofs of its own:
- Asking, canceling, deciding, recording or withdrawing a trial, and starting, ending or recording a run are each accepted exactly when their rules allow, and save what was entered.
- A copy that's saved has each of the original's standing trials, in order, and changes no other mold, request or run. Editing a mold keeps its trials and approvals.
- A request's screen is sent its history and its mold's trials, and is told Approved or Flagged exactly while that's so. That screen and the mold's are sent the run that's going, as Running only while its approval stands.

These hold of the geometry, for any trials:
- "Inside" is exactly the convex hull of the standing good trials, edges included, and the outline's corners enclose just that.
- No good trial is nearer than the one that's called nearest. There's a warning exactly when a standing bad trial is at least as near as every good one.

The proofs take Stet's store and accounts on trust, including who is calling and their role. They cover calls that return, and leave out the limits on size. Of the data that another build saved, the server checks only that no approval has lost the trials that it rests on.

Some rules are checked on every call. Those are a setting's range, the length of each text, that no two molds' names differ only in capitals, and that a copy starts with no requests.

## What's only tested
- The whole page is only tested. That includes the charts, the wording, the warning of a lost connection, and that a decision sends back what the screen showed. Warning as a device wakes from sleep was only tried by hand.
- So is what the board, the cards, the lists, the searches and a withdrawal's preview show, with their totals, and the cause that comes with Stop.
- So are accounts and privacy: a visitor sees nothing, and only an admin sees email addresses. Everyone who's signed in may read every mold, trial, request and run.
- Tests alone show that an engineer can add, copy or edit a mold, that an edit saves what was typed, and which spellings of a name count as the same.
- They also cover races, lost replies, restarts, power cuts, opening earlier releases' data, that no call panics, and that no list holds every past request or run in memory.

The tests compare the server with src/model.tests, a plain plant that has its own geometry, over hundreds of made-up steps at a time.

## The code
The server is in src/, the page in site/, and what both use in share/. Start with share/outline.stet, and read AGENTS.md before you change anything.

The tables, tabs, dialogs, menus, toasts and tooltips are Stet's own. It has no part for charts, so those are plain SVG. extra/zoomable was left out, since it would push the axes out of sight, and a click on the chart already picks a setting.

## Putting it online
Stet's pages are experimental, and `stet doc KNOWN.pages` lists their known bugs.

For a hosting service, run `stet release --verify --target x86_64-linux-gnu` and then `stet deploy docker`, which adds a Dockerfile and out/backup. Ship everything in out/, and give it these settings. `stet doc DEPLOY BACKUPS` has the rest.
- HOST=0.0.0.0 serves other machines, and PORT is 8080 by default. HOSTS lists the names that people call it by, separated by commas. The server refuses any other, apart from an address or a local name such as localhost.
- STET_BEHIND_PROXY=https says that a proxy in front of it handles TLS. With no proxy, as on a local network, set it to `none`. Passwords and cookies then travel unencrypted.
- DATA is the folder that it saves in, which has to be on a disk that lasts. After the first start, set DATA_THERE=1, so that it won't start empty if that disk is missing. Back it up with `out/backup --from FOLDER --to NEW_FOLDER`, and never with cp. Do that before an upgrade, since a release from before copies can't open data that has a copied trial.
- ADMIN_EMAIL and ADMIN_PASSWORD add an admin. Use an address that's yours, since its mail can reset the password. An admin can demote or disable any other. If no admin can sign in, a new address adds another.
- SMTP is the mail relay's HOST:PORT, and SMTP_LOGIN is user:password@HOST if it needs a login. MAIL_FROM is the sender's address, and SITE_URL is where a mail's links lead.

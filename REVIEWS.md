# Reviews

## 2027-01-09, at bda173a
I found no lost data, panic, wrong decision or missed flag. There are two small bugs, and five gaps for the owner to decide. Below, M-1 has the resin PP and good trials T1 (200, 60), T2 (240, 60) and T3 (220, 100).

### What I tried
- **The built server against my own model of NOTES.md:** 12,000 random steps by four people, with copies, withdrawals and runs, on a grid that's full of ties and trials in a row. I killed the server four times along the way. They agreed throughout.
- **Callers:** a visitor, a disabled account's open tab, extreme ids and page numbers, and four copies with one name at once, 30 times.
- **Size:** 3,000 trials and 3,000 requests on one mold. A withdrawal was the slowest call, at 0.9 seconds, and a copy took 7 ms.
- **The page:** Copy with a double click, a reload, Back, and a lost reply across a restart. A shift lead's Approve that arrives after a withdrawal. A revocation while Record as trial is open. Bad numbers, invisible reasons, odd addresses, and searches with accents and markup.
- **Charts:** 24 random crowded ones, at five widths from 320 pixels up. No label covered another.

### Bugs
1. **Two molds can have the same name but for one invisible character.**
   - Input: copy M-1, and name the copy "M-1" followed by U+2800, the blank Braille cell. That would have to be pasted.
   - Right answer: "Another mold has that name." NOTES.md says that no two molds have the same name, whatever its extra spaces or invisible characters.
   - What it did: saved it. Molds then shows two cards that can't be told apart. So does "M‑1" with a non-breaking hyphen (U+2011), which NOTES.md doesn't cover, but which is likelier to be pasted from a document.
2. **Searching a mold's trials for a number also lists the trial that's numbered one higher.**
   - Input: give M-1 60 more good trials at (221, 77), with no notes, and search its Trials for `60`.
   - Right answer: T60, T2 and T1, the only rows that have 60 in them.
   - What it did: listed T61 too, at 221 °C and 77 MPa. No row was missing.

### For the owner to decide
I saw each of these. None breaks a rule in NOTES.md, but each could hurt.

1. **A screen that has lost its connection can say Running with no warning.** Start a run at (220, 95), take the technician's screen offline, and withdraw T3. A notice says that the page couldn't be brought up to date, but it can be dismissed. Thirty minutes later the screen still said Running, and the notice hadn't come back. Should Running give way while a screen is out of date?
2. **A copy forgets that a setting went wrong, unless that was recorded as a trial.** On M-1, a run at (220, 90) ends with Flash and 500 scrapped, and its approval is revoked with "Parts crack". On a copy, a shift lead approves (220, 90) with no reason. The ticket does leave runs and requests behind. Should Copy warn of defects that were never recorded as trials?
3. **A trial can be withdrawn before its preview has loaded.** With M-1 copied and (220, 95) running, go offline, open Withdraw T3 and press Withdraw trial. The dialog names no approval, run or copy, and has only that same notice. Once the connection is back the withdrawal is saved, and the run says Stop. The engineer is never told of the copy, and the preview can't be opened again. Should the button wait for the preview?
4. **A blank resin lets the same trials serve two resins.** Record a trial on a mold with no resin, copy it as PC, and then fill in PP on the original. Both keep the trial. Should a mold's resin have to be filled in before it's copied?
5. **Withdrawing a copied trial says nothing of its original.** The preview for M-1B's T3 doesn't name M-1's T3, which is the same measurement and still stands. This is part of question 2 in NOTES.md.

## 2027-01-09, second review, at cf32070
The code hasn't changed since the first review, so I looked where that one didn't. I found no new bug, and its two are still open. There are eight more things for the owner to decide. M-1 is as above.

### What I tried
- **Accounts:** inviting a taken or odd address, old and disabled invitations, two admins demoting each other at once 60 times, and ADMIN_EMAIL set to a member's address. A screen that stayed open through a demotion, and two people sharing a browser.
- **Mail:** a relay that was down across a restart, and then refused one address among good ones. The good ones arrived.
- **Stored data:** an upgrade from the release at 2d1225e with a screen left open, a linked folder, and a second server on one folder. A store that was damaged or cut short was refused, except that a torn last write after a kill was dropped, with a warning in the log.
- **A bad network:** Start a run, End run, Record as trial and Record trial, each double-clicked with a lost, late or repeated call, with and without a restart. Each was saved once.
- **The page, in Chromium:** clicks on the chart at five widths, numbers such as `6,5` and `5.000`, two edits of one mold at once, a decision that changes under its form, and the Requests screen's search, sort and pages. On 400 charts with a picked setting and a run, and 30 on requests' screens, no label covered another.
- **Size:** with about 1,600 approvals flagged on one mold, the board opened in 3 seconds and a keystroke on the mold's screen took 0.14. Flagging 12,400 with the longest notes was refused, as README.md says, and went through with a short reason.

### For the owner to decide
I saw each of these, and the worst come first. None breaks a rule in NOTES.md.

1. **Withdrawing the good trial that kept an approval from being flagged raises no flag.** Record a good T4 at (220, 80), and approve and run that setting. Burn marks in T5 at (221, 80) flag nothing, since T4 is nearer. Now withdraw T4. The preview says "No approval depends on this trial", the mold goes on saying Running, and only the request's own screen warns of T5. If T4 is withdrawn before T5 is recorded, the same trials give a flag and Stop. SPEC.md says that a withdrawal flags every approval that depended on it. Should that include this one?
2. **Declining a setting doesn't stop a run of it.** With (260, 70) approved and running, a shift lead asks for it too, and an engineer declines that with "Parts crack". The mold still says Running, and the engineer has to find and revoke the first approval as well. Should a decline flag other approvals of its setting, as a revocation does?
3. **A defect can't be reported once someone else has ended the run.** While a technician is entering Flash and 500 scrapped, a shift lead ends the run as No parts made. The technician's report is refused, the approval stands, and the setting shows no defect. Nobody can correct that report, though an engineer can record a bad trial by hand. Should a defect be allowed as an addition to a report?
4. **Some people who may approve can't revoke.** A shift lead is refused on a running approval that's outside the outline, and an engineer on one that they asked for themselves. They can end the run, but unless it had a defect anyone can start it again. Should revoking be open to more people than approving is?
5. **A first trial can be saved under the wrong resin, for good.** While an engineer types the first trial of a PP mold, another changes its resin to PC. The trial is saved under PC with no question, and changing the resin back is then refused. Should that trial be refused once, as an out-of-date decision is?
6. **Approvals from an earlier release can be run with no flag.** In the release at 2d1225e, approve (220, 80) and then record Burn marks there, or approve (220, 60) twice and revoke one. After the upgrade each can be started, and the mold and the board say Running, with nothing flagged. Only the request's own screen warns. If the plant has such data, should those be flagged once, or listed?
7. **An admin can get around being disabled, and around deciding their own request.** An invitation for a new admin still worked after the admin who sent it was disabled, and People doesn't say who invited whom. An admin also approved their own request for (500, 500) from a second account that they'd invited. Should disabling an admin end the invitations that they sent?
8. **Two screens can hide something that's there.**
   - On a mold's chart, a good trial at the setting of an earlier bad one covers all of its cross but four specks, and an approval's mark covers it wholly. The warning in words still comes once that setting is picked. Should a cross always be on top?
   - Searching Requests for `Flagged` or `Declined` says "No results" while rows have that status, though searching a mold's trials for `Withdrawn` or `flash` finds them. Should the search cover the status, as its filter does?

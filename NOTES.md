# Notes

## Open questions about the spec
None.

## Rules that must always hold
- A setting is two whole numbers. A mold's outline is the convex hull of its standing good trials, which may be a point or a line, and a setting exactly on it is inside. An approval never changes it, and nor does a run until it's recorded as a trial.
- A shift lead never decides a request outside the current outline, even from an old screen. That one waits for an engineer, and shows the nearest good trial.
- Nobody decides their own request, not even an engineer, and a technician decides none. A setting is approved on a mold only by a decision that was made for that mold.
- A bad trial *casts doubt* on a setting if it stands, and is at least as near as every standing good trial. With no good trial, every standing bad one does.
- These flag a standing approval, whoever asked for it, and nothing else does:
  - **Withdrawing a trial that it depended on.**
    - One inside the outline rests on the good trials that stood when it was given. It's flagged once those that are left no longer surround its point, even if newer trials do.
    - One outside is flagged once the nearest good trial that the engineer was shown is withdrawn, or once the good trials that stood then, and are left, no longer surround all that they did. If it was saved before outlines were recorded with approvals, it rests on its nearest good trial alone.
    - Any is flagged when the withdrawal makes a bad trial cast doubt on it, which didn't just before. It doesn't matter when either trial was recorded.
  - **Recording a bad trial** that casts doubt on it.
  - **Revoking another approval,** even a flagged one, of exactly that setting on that mold.
  - **Ending a run with a defect,** at exactly that setting on that mold.
- A change gives an approval at most one flag. That's saved with its cause, names it, and has the name and note of whoever made the change.
- Only an engineer adds, copies or edits a mold, or records or withdraws a trial. No mold is deleted, no trial is edited or deleted, and one that's withdrawn stays withdrawn.
- Trials and approvals never carry over from one named resin to another. So once a mold has any trial or request, even a withdrawn or closed one, its resin can't change unless it's blank. And a trial is copied only between molds that have the same named resin.
- Copying a mold changes nothing on the original, and a copy is saved whole or not at all.
- What was requested never changes. A request's history only grows, each entry is in the name of whoever made it, and one that's declined, revoked or canceled is closed for good.
- A run starts only on an approval that stands at that moment, even from an old screen. It's never shown as Running while that approval doesn't stand, or by a screen that has been out of touch with the server for a minute.
- A mold never has two runs going. A run is ended once, and its report is never edited or deleted. It's recorded as a trial at most once, even if that trial is withdrawn.
- Nobody sees anything without an invitation. Only an admin sees email addresses.

## Other rules

### People
| Role | May |
|-|-|
| Technician | Request a setting, and cancel their own request while it waits. Start a run from anyone's approval, and end anyone's run |
| Shift lead | Also approve, decline or revoke a request that's inside the outline |
| Engineer | Also decide those outside it, and keep the molds and their trials |
| Admin | Also invite people, give roles and disable accounts |

- "Engineer" includes admins, so give that role only to someone who may approve any setting.
- A person's name has up to 100 characters, can't be changed once they've joined, and may be the same as another's. Each admin that ADMIN_EMAIL adds is called "Admin".

### Molds and trials
- Temperature is from 1 to 600 °C, and pressure from 1 to 600 MPa. A note or a reason has up to 500 characters, a mold's name 40, and its part and resin 80 each.
- Distance is a straight line on which 1 °C counts the same as 1 MPa, and the chart draws both at one scale. Of two good trials that are equally near, the earlier is the nearest.
- A mold can't be given a name with nothing visible, or another's name, whatever its capitals, extra spaces or invisible characters. U+2800 counts as a space, and U+2010 to U+2015 and U+2212 as a plain hyphen. An edit that leaves the name alone doesn't check it.
- Resins are compared exactly, even in their capitals and spaces, with the one that the mold has as a change is saved. An edit or a copy that breaks the rule about them is refused whole, and if the original's is blank, the engineer is told to fill it in first. A copy that gets no trial may have any resin, and a first trial or request takes the mold's, whatever its screen showed.
- Withdrawing a trial needs a reason. Its preview lists the approvals that it would flag, and says if it would stop a run that's Running.
- An engineer is told how many approvals their bad trial or withdrawal flagged, which may be more than a preview listed a moment before.
- No label on a mold's chart covers another. One that has no room is left out, and its mark stays. A run's label always stays, and every trial that a screen names is marked and labeled, even a withdrawn one.

### Copies
- A copy gets the trials that stand when it's saved, good and bad, with their notes, numbered from T1. Each is dated then, in the name of the engineer who made the copy. It says which trial it came from, by that mold's name as it is now, and doesn't name any run.
- Recording or withdrawing a trial changes only its own mold. A withdrawal's preview names each mold where a copy of that trial stands, and the copy's number there. That includes a copy of a copy, even once the one between them is withdrawn, but not the trial's own original.

### Requests
- Nobody can ask for a setting while their own request for it on that mold is waiting or flagged, or ask for any while 200 of their own are waiting, on all molds together. Flagged ones don't count toward that.
- Whom a request waits for follows the outline as it is now, so a new or withdrawn trial can move it between the shift leads and the engineers.
- A request's screen and its card on the board give any flag's cause, and three warnings. None of them dents the outline, so a shift lead may still approve.
  - The first names the nearest bad trial, if that casts doubt on the setting.
  - The second counts the other requests for that setting on that mold that were declined or revoked. The screen lists the five highest-numbered, with who did it, when and why.
  - The third names the latest run of that setting on that mold that ended with a defect, however old.
- Declining and revoking need a reason. So does approving a request that's outside the outline or has a warning.
- A decision is refused once if the request's history, where it lies, its nearest good trial when it's outside, or any of its warnings has changed since the screen showed it.
- A flagged approval is approved again or revoked, by the same rules as a new request. Once approved, it stands until something new flags it. Withdrawing a bad trial lifts no flag.
- A mold's screen has all of its open requests, and the ten newest that stand approved. The Requests screen has every one.

### Runs
- Runs are numbered from 1, across the plant. A start that's refused because another run is going names that run.
- A mold's card and screen say Running or Not running. They say Stop, with the cause, while the run's own approval is flagged or revoked. The run then heads the board, oldest first, and is still going until someone ends it. Approving that request again makes it Running, and approving another for its setting doesn't.
- The warning of a lost connection can't be dismissed, and goes once the screen has caught up by itself. Only Running changes under it. A connected screen never has it, however quiet the plant is, but a tab that was put to sleep has it on waking.
- A run ends with one of a trial's results and counts of good and scrapped parts, each a whole number from 0 to 9,999,999. Good parts needs at least one good part, and a defect at least one scrapped. Or it ends as No parts made, with no counts. A note is optional.
- A mold's screen lists all of its runs, newest first, in pages. Its chart marks the run that's going, even with its requests switched off.
- A request's screen shows the runs of its setting on that mold, from any request and including one that's going: the five newest, how many in all, how many had a defect, and the total parts.
- A run that has ended and made parts can be recorded as a trial, with its setting and result. That acts like any trial recorded at that moment, so a bad one flags even an approval that was given again after the run.
- If the run's own approval is flagged or revoked as that trial is saved, even after the run had ended, the form shows the cause, and a good trial needs a note.

# Notes

## Open questions about the spec
None.

## Rules that must always hold
- Settings are whole numbers.
- A mold's outline is the convex hull of its good trials that haven't been withdrawn. A point exactly on it is inside. With one good trial it's a point, and with several in a row it's a line.
- A shift lead never approves a point outside the current outline, even from an old screen.
- A request outside the outline waits for an engineer, and shows the nearest good trial.
- Withdrawing a trial flags every approval that depended on it.
  - An approval inside the outline rests on the good trials that stood when it was given. It's flagged once those that are left no longer surround its point, even if newer trials do.
  - One outside is flagged once the nearest good trial that the engineer was shown is withdrawn, or once the good trials that stood then, and are left, no longer surround all that they did. Newer trials don't help.
  - An outside approval that was saved before outlines were recorded with them rests on its nearest good trial alone.
  - Any standing approval also depends on a good trial that outweighs a bad one. It's flagged when a withdrawal leaves some standing bad trial at least as near to it as every good one, where that bad trial wasn't so just before. It doesn't matter when either trial was recorded.
  - An approval gets one flag for a withdrawal, however many of these apply, and the flag names the withdrawn trial.
- Recording a bad trial flags each standing approval on that mold to which it's at least as near as every standing good trial, or all of them if there's no good trial.
- Revoking an approval, even a flagged one, flags the other standing approvals of exactly that setting on that mold, whoever asked for them.
- Ending a run with a defect flags every standing approval of exactly that setting on that mold, whoever asked for it.
- Nothing else flags an approval. A flag is raised in the same change as its cause, in the name of whoever made that change, and names its cause.
- Nobody decides their own request, not even an engineer, and a technician decides none.
- A mold's trials and approvals never carry over from one named resin to another.
- A trial is copied only between molds that have the same named resin.
- Copying a mold changes nothing on the original, and a copy is saved whole or not at all.
- A setting is approved on a mold only by a decision that was made for that mold.
- Only an engineer adds, copies or edits a mold, or records or withdraws a trial.
- A trial is never edited or deleted, and one that's withdrawn stays withdrawn.
- What was requested never changes. A request's history only grows, and each entry is in the name of whoever made it.
- A run starts only on an approval that stands at that moment, even from an old screen, and is never shown as Running while that approval doesn't stand.
- No screen says Running after a minute out of touch with the server.
- A mold never has two runs going. A run is ended once, and its report is never edited or deleted.
- A run never changes an outline, unless an engineer records it as a trial. It can be recorded only once, even if that trial is withdrawn.
- Nobody sees anything without an invitation. Only an admin sees email addresses.

## Other rules
| Role | May |
|-|-|
| Technician | See every mold, trial, request and run. Request a setting, and cancel their own request while it waits. Start a run from anyone's approval, and end anyone's run |
| Shift lead | Also approve, decline or revoke someone else's request that's inside the outline |
| Engineer | Also decide those outside it, add, copy and edit molds, record and withdraw trials, and record a run as a trial |
| Admin | All that an engineer may. Also invite people, give roles and disable accounts |

- "Engineer" includes admins, so give that role only to someone who may approve any setting.
- A person's name can't be changed once they've joined, and two people may have the same one. Each admin that ADMIN_EMAIL adds is called "Admin".
- Temperature is from 1 to 600 °C, and pressure from 1 to 600 MPa.
- Distance is a straight line on which 1 °C counts the same as 1 MPa, and the chart draws both at one scale. Of two good trials that are equally near, the earlier is the nearest.
- A note or a reason has up to 500 characters, a person's name 100, a mold's name 40, and its part and resin 80 each.
- A mold can't be given another's name, whatever its capitals, extra spaces or invisible characters. U+2800 counts as a space, and U+2010 to U+2015 and U+2212 as a plain hyphen. A name with nothing visible is refused.
- A name that's already saved isn't checked again until it's changed, so a mold that has a twin from an earlier release can still be edited.
- Whom a request waits for follows the outline as it is now, so a new or withdrawn trial can move it between the shift leads and the engineers.
- A decision is refused once if the request, where it lies, its nearest good trial when it's outside, the warning about a bad trial, how often its setting has been declined or revoked, or its setting's latest run with a defect has changed since the screen showed it. Runs with other results hold up no decision.
- A screen warns when a bad trial is at least as near to a setting as every good one, which any bad trial is if the mold has no good one. A bad trial doesn't dent the outline, so a shift lead may still approve there.
- A request's screen shows the other requests for that setting on that mold that were declined or revoked, with who did it, when and why: the five highest-numbered, and how many in all.
- Declining, revoking and withdrawing a trial each need a reason. So does approving, if the request is outside the outline, has that warning, has any such other request, or if any run of its setting on that mold has ever ended with a defect.
- A bad trial or a revocation flags only as it's saved. One that an earlier release saved has flagged nothing, though the request's screen shows it. Nor does a withdrawal that's already saved flag an approval that it exposed to a bad trial.
- An engineer whose bad trial flags approvals is told how many.
- A withdrawal flags what depends on the trial when it's saved, which may be more than its preview listed a moment before. The engineer is then told how many.
- A flagged approval no longer stands. It's approved again or revoked, by the same rules as a new request, and once approved it stands until something new flags it. Withdrawing a bad trial lifts no flag.
- A declined, revoked or canceled request is closed for good.
- An approval isn't a trial, so it never widens the outline.
- Nobody can ask for a setting while their own request for it on that mold is waiting or flagged.
- Nobody can make a request while 200 of their own are waiting, on all molds together. Flagged ones don't count, and closed ones aren't limited.
- A mold's screen has all of its open requests, and the ten newest that stand approved. The Requests screen has every one.
- Once a mold has any trial or request, even a withdrawn or closed one, an edit that changes its resin is refused whole, even if only in its capitals or spaces. A resin that was left blank may still be filled in.
- A mold's first trial or request isn't refused because its resin has changed since the screen showed it. It's saved under the resin that the mold has then.
- Editing a mold keeps its trials and approvals. A mold is never deleted.
- A board card gives its flag's cause, and any warning of a bad trial, a declined or revoked request, or a run with a defect.
- Every trial that a request's screen names is marked and labeled on its chart, even a withdrawn one.
- No label on a mold's chart covers another. One that has no room beside its mark is left out, and the mark stays. Running, Not confirmed or Stop always stays, and so do the labels of the trials that the screen names.

### Copies
- A copy starts with the original's trials that stand when it's saved, good and bad. They keep their order, settings, results and notes, and are numbered from T1. Requests, approvals and runs stay with the original.
- Each copied trial is in the name of the engineer who made the copy, and dated then. It says which trial it was copied from, and that mold's name as it is now. One that came from a run doesn't name the run.
- A copy that would start with any trial is refused unless it has exactly the resin that the original has when it's saved. While the original's is blank, such a copy is refused, and the engineer is told to fill that in first. A copy that would start with no trial may have any resin.
- Recording or withdrawing a trial changes only its own mold. A withdrawal's preview names each mold where a copy of that trial stands, and the copy's number there. That includes a copy of a copy, even once the one between them is withdrawn. The preview on a copy doesn't name its original.

### Runs
- Runs are numbered from 1, across the plant. While a mold has one going, another start is refused, and names it.
- A mold's card and screen say Running or Not running. They say Stop, with the cause, while the run's own approval is flagged or revoked, and the run then heads the board, oldest first. Approving that request again makes it Running. Approving another request for the setting doesn't, so a revoked approval's run says Stop until it's ended.
- A screen that hasn't heard from the server for 45 seconds carries a warning that can't be dismissed, and says Not confirmed wherever it said Running. Stop and Not running stay as they are. It catches up by itself when the connection returns, and the warning goes.
- A connected screen never has that warning, however quiet the plant is. But a tab that the browser or the device has put to sleep is out of touch, and has it on waking until it has caught up.
- A run that says Stop is still going, until someone ends it.
- A withdrawal's preview says if it would stop a run that's Running.
- A run ends with one of a trial's results and counts of good and scrapped parts, each a whole number from 0 to 9,999,999. Good parts needs at least one good part, and a defect at least one scrapped. Or it ends as No parts made, with no counts. A note is optional, and any flag carries it.
- A mold's screen lists all of its runs, newest first, in pages. Its chart marks the run that's going, even with its requests switched off.
- A request's screen shows the runs of its setting on that mold, from any request: the five newest, how many in all, how many had a defect, and the total parts. One that's going counts as a run. It also warns of the latest with a defect, however old.
- A defect adds no second flag to an approval that's already flagged.
- While a run's own approval is flagged or revoked, the form for recording it as a trial shows the cause, and a good trial needs a note. That goes by the approval as it is when the trial is saved, even if it stood until after the run had ended.
- A run that has ended and made parts can be recorded as a trial, with its setting and result. That acts like any trial recorded at that moment, so a bad one flags even an approval that was given again after the run.

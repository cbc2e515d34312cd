# Notes

## Open questions about the spec
The app follows this answer today. Say so if it's wrong.

1. **Should a mold's first trial or request be refused if its resin has changed since the screen showed it?** It isn't. Until then the resin may be edited, so what's sent from a screen that still shows PP can be saved under PC. The alternative is to refuse it once, like an out-of-date decision.

## Rules that must always hold
- Settings are whole numbers.
- A mold's outline is the convex hull of its good trials that haven't been withdrawn. A point exactly on it is inside. With one good trial it's a point, and with several in a row it's a line.
- A shift lead never approves a point outside the current outline, even from an old screen.
- A request outside the outline waits for an engineer, and shows the nearest good trial.
- Withdrawing a trial flags every approval that depended on it.
  - An approval inside the outline rests on the good trials that stood when it was given. It's flagged once those that are left no longer surround its point, even if newer trials do.
  - One outside is flagged once the nearest good trial that the engineer was shown is withdrawn, or once the good trials that stood then, and are left, no longer surround all that they did. Newer trials don't help.
  - An outside approval that was saved before outlines were recorded with them depends on its nearest good trial alone.
- Recording a bad trial flags each standing approval on that mold to which it's at least as near as every standing good trial, or all of them if there's no good trial.
- Revoking an approval, even a flagged one, flags the other standing approvals of exactly that setting on that mold, whoever asked for them.
- Nothing else flags an approval. A flag is raised in the same change as its cause, in the name of whoever made that change, and names its cause.
- Nobody decides their own request, not even an engineer, and a technician decides none.
- A mold's trials and approvals never carry over from one named resin to another.
- Only an engineer adds or edits a mold, or records or withdraws a trial.
- A trial is never edited or deleted, and one that's withdrawn stays withdrawn.
- What was requested never changes. A request's history only grows, and each entry is in the name of whoever made it.
- Nobody sees anything without an invitation. Only an admin sees email addresses.

## Other rules
| Role | May |
|-|-|
| Technician | See every mold, trial and request. Request a setting, and cancel their own request while it waits |
| Shift lead | Also approve, decline or revoke someone else's request that's inside the outline |
| Engineer | Also decide those outside it, add and edit molds, and record and withdraw trials |
| Admin | All that an engineer may. Also invite people, give roles and disable accounts |

- "Engineer" includes admins, so give that role only to someone who may approve any setting.
- A person's name can't be changed once they've joined, and two people may have the same one. Each admin that ADMIN_EMAIL adds is called "Admin".
- Temperature is from 1 to 600 °C, and pressure from 1 to 600 MPa.
- Distance is a straight line on which 1 °C counts the same as 1 MPa, and the chart draws both at one scale. Of two good trials that are equally near, the earlier is the nearest.
- A note or a reason has up to 500 characters, a person's name 100, a mold's name 40, and its part and resin 80 each.
- No two molds have the same name, whatever its capitals, extra spaces or invisible characters.
- Whom a request waits for follows the outline as it is now, so a new or withdrawn trial can move it between the shift leads and the engineers.
- A decision is refused once if the request, where it lies, its nearest good trial when it's outside, the warning about a bad trial, or how often its setting has been declined or revoked has changed since the screen showed it.
- A screen warns when a bad trial is at least as near to a setting as every good one, which any bad trial is if the mold has no good one. A bad trial doesn't dent the outline, so a shift lead may still approve there.
- A request's screen shows the other requests for that setting on that mold that were declined or revoked, with who did it, when and why: the five highest-numbered, and how many in all.
- Declining, revoking and withdrawing a trial each need a reason. So does approving, if the request is outside the outline, has that warning, or has any such other request.
- A bad trial or a revocation flags only as it's saved. One that an earlier release saved has flagged nothing, though the request's screen shows it.
- An engineer whose bad trial flags approvals is told how many.
- A withdrawal flags what depends on the trial when it's saved, which may be more than its preview listed a moment before. The engineer is then told how many.
- A flagged approval no longer stands. It's approved again or revoked, by the same rules as a new request, and once approved it stands until something new flags it. Withdrawing a bad trial lifts no flag.
- A declined, revoked or canceled request is closed for good.
- An approval isn't a trial, so it never widens the outline.
- Nobody can ask for a setting while their own request for it on that mold is waiting or flagged.
- Nobody can make a request while 200 of their own are waiting, on all molds together. Flagged ones don't count, and closed ones aren't limited.
- A mold's screen has all of its open requests, and the ten newest that stand approved. The Requests screen has every one.
- Once a mold has any trial or request, even a withdrawn or closed one, an edit that changes its resin is refused whole, even if only in its capitals or spaces. A resin that was left blank may still be filled in.
- Editing a mold keeps its trials and approvals. A mold is never deleted.

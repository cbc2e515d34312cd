# Reviews

## 2027-01-09, at bda173a
I found no lost data, panic, wrong decision or missed flag. There are two small bugs, and five gaps for the owner to decide. Below, M-1 has the resin PP and good trials T1 (200, 60), T2 (240, 60) and T3 (220, 100).

### What I tried
- **The built server against my own model of NOTES.md:** 12,000 random steps by four people, with copies, withdrawals and runs, on a grid that's full of ties and trials in a row. I killed the server four times along the way. They agreed throughout.
- **Callers:** a visitor, a disabled account's open tab, extreme ids and page numbers, and four copies with one name at once, 30 times.
- **Size:** 3,000 trials and 3,000 requests on one mold. A withdrawal was the slowest call, at 0.9 seconds, and a copy took 7 ms.
- **The page:** Copy with a double click, a reload, Back, and a lost reply across a restart. A shift lead's Approve that arrives after a withdrawal. A revocation while Record as trial is open. Bad numbers, invisible reasons, odd addresses, and searches with accents and markup.
- **Charts:** 24 random crowded ones, at five widths from 320 pixels up. No label covered another.

### Bugs
1. **Two molds can have the same name but for one invisible character.**
   - Input: copy M-1, and name the copy "M-1" followed by U+2800, the blank Braille cell. That would have to be pasted.
   - Right answer: "Another mold has that name." NOTES.md says that no two molds have the same name, whatever its extra spaces or invisible characters.
   - What it did: saved it. Molds then shows two cards that can't be told apart. So does "M‑1" with a non-breaking hyphen (U+2011), which NOTES.md doesn't cover, but which is likelier to be pasted from a document.
2. **Searching a mold's trials for a number also lists the trial that's numbered one higher.**
   - Input: give M-1 60 more good trials at (221, 77), with no notes, and search its Trials for `60`.
   - Right answer: T60, T2 and T1, the only rows that have 60 in them.
   - What it did: listed T61 too, at 221 °C and 77 MPa. No row was missing.

### For the owner to decide
I saw each of these. None breaks a rule in NOTES.md, but each could hurt.

1. **A screen that has lost its connection can say Running with no warning.** Start a run at (220, 95), take the technician's screen offline, and withdraw T3. A notice says that the page couldn't be brought up to date, but it can be dismissed. Thirty minutes later the screen still said Running, and the notice hadn't come back. Should Running give way while a screen is out of date?
2. **A copy forgets that a setting went wrong, unless that was recorded as a trial.** On M-1, a run at (220, 90) ends with Flash and 500 scrapped, and its approval is revoked with "Parts crack". On a copy, a shift lead approves (220, 90) with no reason. The ticket does leave runs and requests behind. Should Copy warn of defects that were never recorded as trials?
3. **A trial can be withdrawn before its preview has loaded.** With M-1 copied and (220, 95) running, go offline, open Withdraw T3 and press Withdraw trial. The dialog names no approval, run or copy, and has only that same notice. Once the connection is back the withdrawal is saved, and the run says Stop. The engineer is never told of the copy, and the preview can't be opened again. Should the button wait for the preview?
4. **A blank resin lets the same trials serve two resins.** Record a trial on a mold with no resin, copy it as PC, and then fill in PP on the original. Both keep the trial. Should a mold's resin have to be filled in before it's copied?
5. **Withdrawing a copied trial says nothing of its original.** The preview for M-1B's T3 doesn't name M-1's T3, which is the same measurement and still stands. This is part of question 2 in NOTES.md.

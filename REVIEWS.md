# Reviews

## 2027-01-08, of 6dc08ee

I found one bug, in opening a link after a crash, and none in the counting.

### What I tried

All of it was on the built page, in Chromium.

- About 1’100 random sheets, with all three methods, quorums, alliances, candidates and ties, against a separate count in exact fractions. The seats, both margins, standings, other rules, the quorum's line and marks, the worksheet's seats and the verdict's error all agreed.
- About 1’200 random steps of editing, pasting, removing, undoing and opening examples. After every ten, the page matched a fresh one with the saved sheet.
- Odd quorums, figures, names and pastes. Two tabs, a double click, full storage, a save and a link cut short, a save with no quorum, and the site in a subfolder. Replacing a count and getting it back, and killing the browser.
- 30 lists of 200 candidates with 200 seats, which opens in under 4 s and takes a change in under 1 s. Printing and a phone's screen, with 30 long names and half of them below the quorum.

### Bugs

**1. After a crash, a link is dropped without a word, and the page shows other figures in its place.**

- **Input:** In a new browser profile, press New count and wait 10 s. Enter 30 seats, and Nord 5000, Ost 3000 and Süd 1600. Wait 20 s, and kill the browser with SIGKILL. Start it again, and first open a colleague's link for the same election, with Nord 5000, Ost 3600 and Süd 1000.
- **Right answer:** The page asks "Open the count in this link?", as it does after a clean exit. Replace then gives the link's seats, which are 16, 11 and 3. README.md says that a link carries the figures to a second checker.
- **What it did:** It asked nothing, gave no message, took the count out of the address, and showed the checker's own figures, with 16, 9 and 5. In one run the link's figures showed for a moment first. The checker can take their own count for the colleague's, and conclude that the two agree. Their own count isn't lost, and opening the link again does ask.
- **How often:** Every time with a wait of 5, 20 or 35 s before the kill. Without the first wait of 10 s, it happened in all 13 runs that were killed within 3 s of the last entry, and in none of the 5 that were killed after 8 s or more. It didn't happen when the crash only followed a correction to a count from an earlier visit.

### For the owner to decide

README.md gives most of these as deliberate. I saw each one, and each could hurt a user.

1. **Two numbers can be read as one.** In the quorum ticket's case 1, paste two spreadsheet cells, 421 above 187, into West's votes. The field takes `421 187`, West gets all 30 seats, and the verdict is "Clear", with no warning.
2. **A pasted total becomes a candidate.** Paste `Huber;250`, `Imhof;100` and `Total;350` into West, with 50 additional votes. West goes from 1 seat to 2 with no quorum, or from 0 to 2 with a quorum of 5. "Total" is elected, with no warning.
3. **Damage can take away the quorum unnoticed.** Change one character of case 1's link, so that `quorum` reads `quorun`. It opens with a blank quorum and no message, and the seats are 15, 9, 5 and 1 in place of 16, 9, 5 and 0. So does a save that has lost that field.
4. **A replaced count is easily lost for good.** Open a link in a second tab, and press Replace. The first tab changes too, and its Undo is cleared. The old count is then only in the second tab's Undo, which a reload or closing that tab ends.
5. **A share can seem to contradict its mark.** With 499 of 10’000 votes and a quorum of 5, Margins shows "5.0%" beside "below the quorum". The quorum's line does give the 500 votes.
6. **"No list reached the quorum" doesn't mention blanks.** With six lists of 100, a seventh that's blank and a quorum of 20, the page says that no seat is awarded. Nothing says that the count is unfinished.
7. **The printed record doesn't show an alliance that misses the quorum.** With Nord 5000, Ost 4600, and Süd and West allied with 200 each, a quorum of 5 prints "Süd and West missed it". Nothing on paper says that they were allied, so a wrong letter can't be caught from the record.
8. **An open paste can move to another list.** In case 1, open Paste under Ost, and remove Nord in another tab. The dialog keeps its text, its heading changes to Süd, and Add them gives the candidates to Süd. Undo takes that back.

## 2027-01-08, of 7ef5a0e

This review looked where the one above didn't. I found one new bug, in Ctrl+Z, and none in the counting. The bug above is still there, and has a second way in.

### What I tried

All of it was on the built page, in Chromium.

- About 1’100 random sheets, with all three methods, quorums, alliances and ties, and up to 30 lists, 200 seats and nine digits. A separate exact count agreed with every ranked quotient, every cell of the three tables, the chamber, the verdict's named rival, and about 3’400 recounts.
- The chamber at each size from 1 to 200, and Margins sorted by each column. All divisors and the worksheet, on the largest sheet, take a change in under 1.5 s.
- The keyboard: Ctrl+Z, fast typing with Enter on a slowed processor, a held Enter, dead keys, and choosing alliances by key. Control characters in names, and a paste of 50’000 lines.
- Back and Forward, a frozen tab, blocked storage, a tab of the version before the quorum, mangled links, and a link opened over each dialog.
- Two crashes in a row, a crashed tab, a crash after Undo, and three tabs reopened at once. No figure was lost.
- Printing on A4, in dark mode, with other tabs chosen and with a dialog open. With the print styles at A4's width, no table of the random sheets was cut off.

### Bugs

**1. Ctrl+Z after a removal cuts digits off another list's or candidate's votes.**

- **Input:** Enter 30 seats, and Nord 5000, Ost 3000, Süd 1600 and West 400. Reload. Select Ost's votes and type 3600, a key at a time. Press West's cross, as if by mistake, and then Ctrl+Z.
- **Right answer:** West comes back, as it does with the Undo button, and the seats are 15, 10, 4 and 1. Or else nothing changes. Nobody who takes back a removal wants another list's votes to become a half-typed number. A plain field in the same browser goes back to the whole 3000.
- **What it did:** West stayed away, and Ost's votes became 360. The seats were 22, 1 and 7, with no warning, and the cursor didn't move to Ost's field. The 360 was saved, and was still there after a reload. In other runs, 3600 became 3. The Undo button does take it back, if it's noticed before a reload.
- **It can change who is elected.** With 5 seats, give Nord Amstutz 900, Berger 700, Caduff 550, Dubois 547 and 303 additional votes. Give Ost Egger 800, Frei 600, Graf 450 and 150 additional votes, and West 700 votes. Correct Berger to 710, remove Graf, and press Ctrl+Z. Berger had 71 votes, Dubois was elected in Berger's place, and both verdicts were "Clear".
- **How often:** Each time that the field last typed in hadn't moved to another row. Ctrl+Z after choosing an alliance does the same.

**2. A link is also dropped after a crash that only follows a correction.** This widens the first review's bug, which wasn't seen in that situation.

- **Input:** Open a link to the quorum ticket's case 1, and close the browser normally. Start it again, change Ost to 3600, and kill the browser with SIGKILL 1.5 s later. Start it again, and first open the same link.
- **Right answer:** The page asks "Open the count in this link?", as it does after a clean exit, since the link has 3000 for Ost.
- **What it did:** It asked nothing, and showed 3600 for Ost as if that were the link's figure. It did so in both runs, and in all the others where the link was opened and corrected in one visit.

### For the owner to decide

I saw each one, and each could hurt a user. The first review's eight still stand.

1. **Undo can skip a correction.** In case 1, correct Ost to 3600, copy a link and look at the worksheet. Go back to Ost's field, type a stray 1, and press Undo. Ost has 3000 again, and Redo gives 36001, so neither gives 3600. All the typing in one field is one step until something else is changed.
2. **An old tab takes away the quorum.** Keep a tab of the version before the quorum (714de8b) open beside case 1, and change only the election's title there. The new tab's quorum goes blank with no message, and the seats go from 16, 9, 5 and 0 to 15, 9, 5 and 1.
3. **A list's typed votes aren't compared with its candidates' sum.** In case 1, give Ost the candidates Egger 1200 and Frei 900, and 90 additional votes in place of 900. Its typed 3000 is hidden, and it's counted with 2’190 and goes from 9 seats to 7. The page has both figures, and doesn't say that they differ.
4. **Candidates typed into the paste dialog are lost at a click beside it,** or at Escape, with no question. The dialog reopens empty.
5. **Printing from the browser with a recount open hides the record.** The first sheet has the recount's chamber, and the sheets after it are blank.

# Reviews

## 2027-01-08, of 6dc08ee

I found one bug, in opening a link after a crash, and none in the counting.

### What I tried

All of it was on the built page, in Chromium.

- About 1’100 random sheets, with all three methods, quorums, alliances, candidates and ties, against a separate count in exact fractions. The seats, both margins, standings, other rules, the quorum's line and marks, the worksheet's seats and the verdict's error all agreed.
- About 1’200 random steps of editing, pasting, removing, undoing and opening examples. After every ten, the page matched a fresh one with the saved sheet.
- Odd quorums, figures, names and pastes. Two tabs, a double click, full storage, a save and a link cut short, a save with no quorum, and the site in a subfolder. Replacing a count and getting it back, and killing the browser.
- 30 lists of 200 candidates with 200 seats, which opens in under 4 s and takes a change in under 1 s. Printing and a phone's screen, with 30 long names and half of them below the quorum.

### Bugs

**1. After a crash, a link is dropped without a word, and the page shows other figures in its place.**

- **Input:** In a new browser profile, press New count and wait 10 s. Enter 30 seats, and Nord 5000, Ost 3000 and Süd 1600. Wait 20 s, and kill the browser with SIGKILL. Start it again, and first open a colleague's link for the same election, with Nord 5000, Ost 3600 and Süd 1000.
- **Right answer:** The page asks "Open the count in this link?", as it does after a clean exit. Replace then gives the link's seats, which are 16, 11 and 3. README.md says that a link carries the figures to a second checker.
- **What it did:** It asked nothing, gave no message, took the count out of the address, and showed the checker's own figures, with 16, 9 and 5. In one run the link's figures showed for a moment first. The checker can take their own count for the colleague's, and conclude that the two agree. Their own count isn't lost, and opening the link again does ask.
- **How often:** Every time with a wait of 5, 20 or 35 s before the kill. Without the first wait of 10 s, it happened in all 13 runs that were killed within 3 s of the last entry, and in none of the 5 that were killed after 8 s or more. It didn't happen when the crash only followed a correction to a count from an earlier visit.

### For the owner to decide

README.md gives most of these as deliberate. I saw each one, and each could hurt a user.

1. **Two numbers can be read as one.** In the quorum ticket's case 1, paste two spreadsheet cells, 421 above 187, into West's votes. The field takes `421 187`, West gets all 30 seats, and the verdict is "Clear", with no warning.
2. **A pasted total becomes a candidate.** Paste `Huber;250`, `Imhof;100` and `Total;350` into West, with 50 additional votes. West goes from 1 seat to 2 with no quorum, or from 0 to 2 with a quorum of 5. "Total" is elected, with no warning.
3. **Damage can take away the quorum unnoticed.** Change one character of case 1's link, so that `quorum` reads `quorun`. It opens with a blank quorum and no message, and the seats are 15, 9, 5 and 1 in place of 16, 9, 5 and 0. So does a save that has lost that field.
4. **A replaced count is easily lost for good.** Open a link in a second tab, and press Replace. The first tab changes too, and its Undo is cleared. The old count is then only in the second tab's Undo, which a reload or closing that tab ends.
5. **A share can seem to contradict its mark.** With 499 of 10’000 votes and a quorum of 5, Margins shows "5.0%" beside "below the quorum". The quorum's line does give the 500 votes.
6. **"No list reached the quorum" doesn't mention blanks.** With six lists of 100, a seventh that's blank and a quorum of 20, the page says that no seat is awarded. Nothing says that the count is unfinished.
7. **The printed record doesn't show an alliance that misses the quorum.** With Nord 5000, Ost 4600, and Süd and West allied with 200 each, a quorum of 5 prints "Süd and West missed it". Nothing on paper says that they were allied, so a wrong letter can't be caught from the record.
8. **An open paste can move to another list.** In case 1, open Paste under Ost, and remove Nord in another tab. The dialog keeps its text, its heading changes to Süd, and Add them gives the candidates to Süd. Undo takes that back.

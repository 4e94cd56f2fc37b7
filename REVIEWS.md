# Reviews

## 2027-01-08, at 99a21cb: no bug found

Places are (column, card), from 1. Everything was tried on the built page in Chromium. No real phone,
screen reader or other browser was tried.

### What was tried

- About 3,300 random moves across the seven jobs, by mouse at 1280 wide and by touch at 390: ruling,
  erasing, nudging, dragging, Undo, Redo, Clear, Back to best, drops and reloads. A separate model
  checked the save, the ink, the canvas, the count of doubts, the verdict and each of the clerk's picks.
- Cases 2 to 5 of the splash's ticket, a closed freehand loop, a 300-turn scribble, keys and a right
  click in the middle of a drag, a held Enter, and eight screens from 320 to 2560 wide.
- Two tabs, with storage that was full, blocked, cleared, damaged or edited by hand.
- Real builds from before the splash and before best drawings, each open beside today's page, and a
  save that the first of those made.

### For the owner to decide

1. **The splash takes away some best drawings without a word.** On the page from before the splash, win
   job 2 with red (40, 2) to (1, 38) and blue (4, 35) to (23, 52). Today's page shows two stars and
   Best 60, but that drawing fails on a tie. After Clear and a reload it can't be had back, though one
   nudge would mend it. Back to best is disabled, with no reason given, and stays so after a win with
   61 drops. If the old page is still open, that same win there also displaces a good 60-drop best
   drawing made on today's page. README.md gives the rule. Should the player be told, or get the drawing?
2. **Job 2's hint works 1 time in 5 by only one of two measures.** Of the 1,296 ways to put its four
   ends on the deck within a cell of the hinted drawing's, 230 pass, or 17.7%. It meets the ticket's
   limit only if an end that slips off the deck takes the nearest cell, as it does on the page. By the
   stricter measure, job 6's hint passes about 15 times in 100, and job 3's about 20. Which is meant?
3. **A tab that has outlived a damaged save can still lose its game.** Win job 1, damage the save, open a
   second tab, and rule a line there. The second tab warns that it's a new game. The first, which had
   the only good copy, then silently gives up its stars and lines. Should it mend the save at once?

### Harmless differences from README.md

- Undo goes back at most 1,000 steps, and each nudge is one.
- If another tab changes a drawing and then changes it back, this tab's Undo returns.
- A tab from before best drawings didn't drop them, as README.md says it does. Beside today's page it
  refused to save, and said "Your changes couldn't be saved on this device."

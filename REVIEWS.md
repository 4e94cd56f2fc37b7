# Reviews

## 2027-01-08, at 99a21cb: no bug found

Places are (column, card), from 1. Everything was tried on the built page in Chromium. No real phone,
screen reader or other browser was tried.

### What was tried

- About 3,300 random moves across the seven jobs, by mouse at 1280 wide and by touch at 390: ruling,
  erasing, nudging, dragging, Undo, Redo, Clear, Back to best, drops and reloads. A separate model
  checked the save, the ink, the canvas, the count of doubts, the verdict and each of the clerk's picks.
- Cases 2 to 5 of the splash's ticket, a closed freehand loop, a 300-turn scribble, keys and a right
  click in the middle of a drag, a held Enter, and eight screens from 320 to 2560 wide.
- Two tabs, with storage that was full, blocked, cleared, damaged or edited by hand.
- Real builds from before the splash and before best drawings, each open beside today's page, and a
  save that the first of those made.

### For the owner to decide

1. **The splash takes away some best drawings without a word.** On the page from before the splash, win
   job 2 with red (40, 2) to (1, 38) and blue (4, 35) to (23, 52). Today's page shows two stars and
   Best 60, but that drawing fails on a tie. After Clear and a reload it can't be had back, though one
   nudge would mend it. Back to best is disabled, with no reason given, and stays so after a win with
   61 drops. If the old page is still open, that same win there also displaces a good 60-drop best
   drawing made on today's page. README.md gives the rule. Should the player be told, or get the drawing?
2. **Job 2's hint works 1 time in 5 by only one of two measures.** Of the 1,296 ways to put its four
   ends on the deck within a cell of the hinted drawing's, 230 pass, or 17.7%. It meets the ticket's
   limit only if an end that slips off the deck takes the nearest cell, as it does on the page. By the
   stricter measure, job 6's hint passes about 15 times in 100, and job 3's about 20. Which is meant?
3. **A tab that has outlived a damaged save can still lose its game.** Win job 1, damage the save, open a
   second tab, and rule a line there. The second tab warns that it's a new game. The first, which had
   the only good copy, then silently gives up its stars and lines. Should it mend the save at once?

### Harmless differences from README.md

- Undo goes back at most 1,000 steps, and each nudge is one.
- If another tab changes a drawing and then changes it back, this tab's Undo returns.
- A tab from before best drawings didn't drop them, as README.md says it does. Beside today's page it
  refused to save, and said "Your changes couldn't be saved on this device."

## 2027-01-08, at 8c100f2: one bug found

Places are (column, card), from 1, and sizes are those of the page's window. Everything was tried on
the built page in Chromium. No real phone, screen reader, other browser or browser crash was tried.

### Bug: the deck jumps in the middle of a drag, and the line ends up in the wrong place

It happens as the drag clears the clerk's last doubt, so it spoils just the line that would have won.

**Input.** Start a new game at 1366 by 650, about what a small laptop's browser has.

1. In job 1, rule red (3, 1) to (38, 36). Press Drop the deck, and then Keep drawing. He has 11 doubts.
2. Scroll to the bottom of the page, 58 pixels, to read his remark. The whole deck is still in view.
3. Pick Blue, and drag from (38, 37) to where (27, 48) was when the drag began. Move about 2 pixels at
   a time, as a hand does. The pointer has to move again after "No doubts" shows.

**The right answer.** The deck stays still, the line ends at (27, 48), and a drop restores the deck with
48 drops, for three stars. That's case 6 of TICKET.md, and the same steps give it at 1280 by 800. A line
should end where it was aimed, and README.md says that a handle moves "as far as the pointer moves".

**What it did.** As "No doubts" showed, the deck jumped 58 pixels down under the pointer, and the
line's end jumped seven cards up. Blue (38, 37) to (27, 41) was saved, with 7 doubts, and the drop said
"Failed on a tie". The site that `stet release` makes does the same.

It was also seen in these ways, each dragged slowly with the doubts showing:

| Window | Scrolled | Drag | Aimed at | Got |
|-|-|-|-|-|
| 1280 by 600 | to the bottom | the same | (27, 48) | (27, 36), which fails |
| 1024 by 690, by touch | to the bottom | the same | (27, 48) | (27, 40), which fails |
| 1366 by 650 | to the bottom | the same, freehand | (27, 48) | a hook to card 41: 21 drops for 12, so two stars |
| 1366 by 650, hint open | to the bottom | with Adjust, the end of blue (38, 37) to (31, 44) | (27, 48) | (27, 41), which fails |
| 1280 by 800, hint open | to the bottom | job 7's fifth hinted line, from (1, 50) | (27, 72) | (27, 65), which fails |
| 1366 by 650 | no | the same as in step 3 | (27, 48) | (26, 48), for a drop more |
| 1280 by 800, hint open | no | job 7's fifth hinted line | (27, 72) | (26, 71) |

The last two were with scroll bars that take up room, and there the deck shifted sideways or grew. The
others happen with either kind. In the fourth row's window, a nudge that clears the last doubt also
moves the arrow buttons 58 pixels from under the pointer. The line was right at 390 by 800 and at 768
by 950, with the deck at the top of the screen.

### What else was tried, and worked

- Picking a line at 96 window sizes, which never shifted the deck. Slow freehand lines along a straight
  path, which cost what ruled ones do.
- Shortcuts after the focused button was disabled or removed, on the slider, in capitals, with Ctrl or
  Alt, and in the help. Double and triple clicks on the clerk's button. The controls' accessible names.
- Leaving by a link and coming Back, and a frozen tab, each while another tab changed the game.
- A drop played to its end through a resize, the help, and another tab's win and save.
- 1,250 nudges of a five-line drawing in job 7, which grew no slower.

### For the owner to decide

The three questions of the review above are still open.

4. **Should high contrast be supported?** With forced colors, the ink bar and its ticks vanish, and the
   chosen Blue marker's cap is white. The figures and the deck still show, so the game can be played.

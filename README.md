# Stripe the Deck

This is a puzzle about dropped punched cards. Programmers once drew a diagonal stripe on a deck's edge,
so that spilled cards could be put back in order. Here all seven decks are too thick for one diagonal,
most are stained with coffee, and ink is scarce.

You draw a few lines and drop the deck. A clerk then rebuilds it from nothing but each card's slice of
your drawing. Every card prints one line of a picture, so the paper shows how he did.

## Start it, and win job 1

The game is a web page written in Stet. Stet's pages are experimental, and this one has been tried only
in Chromium. With Node 22.15 or later, run this and open the address that it prints:

    stet run --watch

Point at the deck. With every tool, the marker shows its column above the deck and its card beside it.

1. Drag from column 3 on card 1 to column 38 on card 36. That rules a red line.
2. Press **Blue**, and drag from column 38 on card 37 to column 27 on card 48.
3. Press **Drop the deck**, and watch the clerk sort it, or press **Skip to the end**.

He says "Restored!", and your 48 drops of ink earn three stars. The drawing works because each card
looks more like the next one than like any further down.

After any drop, click a card or move the slider to see why he chose it. If the drawing failed, press
**Keep drawing**, and he marks his doubts in the margin as you draw. Each job has a hint, and the **?**
button lists the keys.

## What is proved, and what is only tested

`stet prove` checks the proofs, and `stet test` runs the tests, which need Chromium.

**The proofs** are about the functions in site/src/rules, and hold for every call that returns:

- The clerk keeps every card, always takes the closest match, and can't know the true order. His verdict
  and his doubts are right, and the shuffle can't change whether a deck passes.
- A drawing stays within its ink, its markers and its number of lines. Drawing, erasing or adjusting one
  line leaves the others alone.
- The record of your games loses no star to a later win, and refuses a change that was made from an
  outdated drawing.

Each proved rule below names the file that has its claims. Adding or erasing a line, inking the deck,
rebuilding it, and finding the faults and doubts are also proved never to stop with an error, and
rebuilding always to finish. The compiler checks that only the code that awards stars records a win
(app.stet), and that only record.stet writes to the record's drawings and scores.

**The page is only tested.** Nothing proves that it gives those functions the right input, shows their
answers, or saves them. That includes the gestures, the pick, the layout, Undo, other tabs, and older or
damaged saves. Undo and mending are compared with plain models, and one test plays all seven jobs. After
every event in the page tests, two claims in state/game.stet check that the verdict is about the drawing
on the desk, and that a win has its stars. Where the page calls the rules, the bounds on a cell or a
place in the stack are checked as it runs.

**These are only tested too:**

- The shuffle really mixes the cards, and differently on each drop.
- One straight line fails on every deck. Proofs rule out the lines that leave two cards looking the same,
  and a test tries the rest, about 16,000 for each deck.
- Each job has the supplies in its table and its coffee in the right spots, and can be done for three
  stars. Its hint works as often as it should.
- A ruled line is straight, and a freehand one follows the pointer, apart from the corners that it cuts.
- The clerk's remarks are true of the cards under his glass, and a refused nudge gives the right reason.
- A best drawing restores its deck. Outside job 2, the record believes the drawing that it's told has won.

**Some things are neither proved nor tested.** No screen reader has been tried, and nothing checks that
a printed picture looks like its subject. Scroll bars that take up room, and real tabs that run an
older page, were only tried by hand. That the stars' outlines stand out, and that the bubbles look
like coffee, was judged from pictures.

## The exact rules

### The clerk

He reads a card's edge in 40 columns, each of them bare, red, blue or hidden by coffee. Coffee has pale
bubbles, on the deck and under his glass. They lie on every spot that he can't see, and on no other.

- At each spot he sees coffee if a stain hides it. Otherwise he sees the last line to pass within two
  columns on that card, or bare card if none did. (Proved in deck.stet.)
- He compares two cards by counting the columns that differ and have coffee on neither. (Proved in
  slices.stet.)
- He starts with the top card, and stacks every card exactly once. He always takes the closest match
  that's left, and in a tie he takes the one that comes first in the shuffled heap. Given two heaps and
  top cards that look the same, he makes the same picks. (Proved in rebuild.stet and clerk.stet.)
- A deck passes exactly when it ends up in order with no tie, not even one that he guessed right. That
  happens exactly when every card matches the next one better than any further down, so the shuffle
  can't change whether it passes, or where it first fails. (Proved in verdict.stet and report.stet.)
- After a drop, each guess is marked as a tie. Any other pick is marked as a wrong card exactly when it
  doesn't belong after the card above. His counts of ties and misplaced cards are right. (Proved in
  verdict.stet and report.stet.)
- His glass gets the card that he took, and the best match among those left. After a wrong card, it gets
  the right one in place of that match, if the right one is left. (Proved in report.stet.)
- He has one doubt for each card after which he could go wrong, and no others, from the top down. Each
  names the best-matching wrong card, and says whether it ties with the right one or beats it. His first
  doubt is where a drop would first fail. The drop names the same kind of fault, unless two wrong cards
  tie with each other and both beat the right one. (Proved in verdict.stet.) In that case the margin
  shows a wrong card, and the drop reports a tie.
- Once a job's deck has been dropped, he shows its doubts until the page is reloaded. In the margin, a
  dot is a tie, and a wedge is a wrong card.

### The jobs and their stars

| Job | Cards | Markers | Drops of ink | Two stars within | Three stars within |
|-|-|-|-|-|-|
| 1 | 48 | red, blue | 130 | 75 | 52 |
| 2 | 52 | red, blue | 140 | 85 | 56 |
| 3 | 56 | red, blue | 160 | 100 | 64 |
| 4 | 48 | red | 150 | 90 | 62 |
| 5 | 64 | red, blue | 180 | 115 | 74 |
| 6 | 54 | red | 180 | 115 | 78 |
| 7 | 72 | red, blue | 240 | 165 | 120 |

- Each job lists more cards than there are columns, and ink for two lines down the whole deck but not
  for four. Using less ink never earns fewer stars. (Proved in jobs.stet.)
- A restored deck earns at least one star. Stars and best drawings come only with the verdict, so
  leaving during a drop earns neither.
- Earned stars are filled, and the others are outlines. The limits for two and three stars are on the
  ticket and the ink bar, and their stars fill once the job has been won within them. A mark on the bar
  gives its drops when pointed at and to a screen reader, and turns gray once the drawing is over it.
- Each hint leads to a drawing that wins within the job's supplies, though not every drawing that
  follows a hint does. Job 7's hint spells out five lines, in 60 words at most.
- With each end moved at random by up to a column and a card, a hint's drawing has to pass 1 time in 5,
  and job 7's 1 time in 4. An end that slips off the deck takes the nearest cell, as on the page, and
  then job 2's passes about 30 times in 100 and job 7's about 39. If such an end is aimed again they
  pass about 18 and 31 times, and a lower figure by that measure is no fault.
- Job 2 has a small splash on its hint's route, so that the clerk is seen to follow a line that's partly
  hidden. It hides column 26 on cards 8 to 14, and columns 25 and 27 on cards 9 to 13.

### Drawing

- A drawing never has more ink than it was given, more than eight lines, or a marker that it wasn't
  given. Within those limits a new line is always added, as far as the ink lasts, and the others don't
  change. (Proved in drawing.stet.)
- A ruled line joins its ends with no gaps, using the least ink possible. A freehand line runs from its
  start to the pointer with no gaps. (Proved in strokes.stet.)
- The eraser takes the whole of the top line at its spot, and no other, and gives its ink back. (Proved
  in drawing.stet and deck.stet.) Choosing one of the job's markers swaps the eraser for the ruler.
- A click alone draws nothing. A line or a drag starts once the mouse has moved 4 pixels, or a finger 8.
  A line from the clerk's margin needs 20. To rule a shorter one, go too far and come back.
- Each job has its own Undo, which goes back 1,000 steps at most. It ends when the page is reloaded or
  another tab changes that job's drawing, but returns if that tab changes it back.

### Adjusting a line

- With **Adjust**, a press picks the line that the eraser would take there, or none, as in the clerk's
  margin. **Previous line** and **Next line** go round the lines in drawing order. The picked line is
  outlined, with a round handle on its start and a square one on its end, and described under the deck.
- The pick lasts through a drop, and through undoing or redoing that line's adjustments. Any other
  change to the drawing ends it, as does changing tool or job.
- Dragging a handle moves that end as far as the pointer moves, and dragging elsewhere on the line moves
  all of it. A drag slides along the deck's edge, and otherwise holds at the last place that was
  allowed. Escape or Undo abandons it.
- A handle is 24 pixels across, can be taken from 17 away, and outranks any line. Of two in reach the
  nearer is taken, and the start on a tie.
- The arrow buttons nudge the **Start**, the **End** or the **Whole line** by one cell. So do the arrow
  keys on the deck, even with Shift, but not during a drag. With nothing picked they move the marker,
  and Enter picks. Pressing a handle chooses its end, and any other pick chooses Whole line.
- Moving a whole line keeps its shape, color and ink. Moving one end leaves the other in place and rules
  the line afresh, unless the end is left where it was. A move is refused exactly when it would leave
  the deck, put one end on the other, or need more than the line's own ink plus what's spare. (Proved in
  adjustment.stet.) The page says why a nudge was refused.
- An adjusted line replaces the old one whole, or not at all if the ink or markers don't allow it. The
  other lines and their order don't change. (Proved in drawing.stet.)
- Red and Blue show the picked line's color, and recolor it if the job has that marker.
- Each drag, nudge or recoloring that changes something is saved, and is one step of Undo.

### The best drawing

- A job's Best is the least ink of any recorded win, and a win never takes away a star. A win becomes
  the job's best drawing unless an earlier win took less ink, and winning another job leaves it alone.
  If Best is the ink of the best drawing, the two still agree after any later win. (Proved in
  record.stet.)
- A best drawing is given back as it was won, but job 2's only if it still restores the deck. That's
  checked each time it's read, by a check that agrees with the clerk. (Proved in record.stet and
  jobs.stet.)
- Hand edits aside, a best drawing restores its deck with exactly the Best ink, whatever is drawn or
  dropped afterward, in any tab.
- **Back to best**, on the ticket, puts it on the deck as one step of Undo. The button is disabled when
  there's none to give back, when it's already there, and during a drop or its verdict.

### The screen

- The game can be played by mouse, touch or keyboard. It isn't designed for forced colors (high
  contrast).
- A line ends where it was aimed, whatever the clerk says meanwhile. Drawing, picking, dragging and
  nudging never move or resize the deck, or move the arrow buttons, in any window, scrolled or not. So
  once the clerk watches, his panel keeps room for a doubt, and scrolls if the window is too narrow for
  one.
- At 1280 by 800 the whole deck, the arrow buttons and the count of doubts show without scrolling, and
  so does **Drop the deck** with job 7's hint open. At 390 by 800 the first three fit together once the
  ticket is scrolled away.

### Saves and other tabs

- Drawings, stars and best drawings are kept in the browser, which may lose the last minute's work if it
  crashes. A visit starts at the first job that has no stars, or at job 1 if they all have some.
- The record gives a drawing back as it was put in. Putting one in changes no stars, no best drawing and
  no other job's drawing. A change is recorded exactly when it was made from the job's latest drawing.
  (Proved in record.stet.) So no move, not even an adjustment or Back to best, overwrites a change from
  another tab.
- An older save opens with all its drawings, its stars and its Best. A job has no best drawing if the
  save is from before there were any, or if job 2's splash has spoiled it, even by a win in a tab that's
  still running the page without the splash. No reason is given, and the job gets one when it's won
  again within its Best.
- A tab that's running the page from before best drawings may drop them when it saves, though not the
  stars. Beside today's page, it was also seen to refuse to save.
- A save that's edited by hand is believed, scores and all, apart from the check on job 2's best
  drawing. It's held to the limits on ink and markers, but can get around the one on lines by leaving
  gaps in them. Damage that leaves a save readable, such as a changed digit or a misspelled job, counts
  as an edit.

### A damaged save

- A tab that holds a game, which it has read or saved, mends a damaged save as soon as it learns of the
  damage, and no stars, lines or best drawings are lost. It says nothing, and sets the damaged text aside
  in the browser. If storage is full, it tries again each second. A save that's been cleared isn't
  brought back.
- If the tab can't mend the save in time, as when it's asleep or storage is full, a new game may still
  replace it. If several tabs were asleep, the first to wake puts back the last save that it saw. A tab
  that's been open since before the page was updated doesn't mend what the newer page may have saved.
- A tab that holds no game mends nothing. It says "Your saved game couldn't be read, so this is a new
  one." A screen reader announces that, and it covers nothing. Each visit shows it again until the new
  game has been saved, which is when the damaged text is set aside.
- That message stays until it's dismissed, or another tab saves or mends. When it goes, the deck moves
  up by its row, even in the middle of a line.

## The code

In site/src, rules/ has plain functions and their claims, state/ has the vars, paint/ draws on the
canvas, and views/ has the markup. The lemmas that show that the clerk is blind are in rules/proofs.
The page tests share player.tests and saved_game.tests, and all tests count places from 1 with `spot`,
`red` and `blue` from rules/strokes.tests.

It uses Stet's look, icons, tabs, dialog, toasts, tooltips, shortcuts and extra/undo. It leaves out
extra/zoomable, in which a drag pans the picture, because here a drag has to draw. The message about a
lost save is the look's alert and not a toast, which would cover **Drop the deck** on a phone. A
refused nudge is explained under the deck for the same reason: a toast could cover the count of doubts.

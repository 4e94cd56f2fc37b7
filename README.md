# Stripe the Deck

A puzzle about dropped punched cards. Draw a few marker lines across a deck's edge, drop the deck,
and watch a clerk rebuild it from nothing but each card's slice of your drawing. Every card prints
one line of a picture, so the paper shows how he did. There are seven decks, all too thick for one
diagonal, and most of them stained with coffee.

    stet run --watch    # serves the page, and needs Node 22.15 or later
    stet test           # the page tests need Chromium
    stet prove

It's written in Stet. Stet's pages are experimental, and this one has been tried only in Chromium.

## How to play

- Drag across the deck in red or blue, with the ruler or freehand. A click alone draws nothing. The
  eraser takes away a whole line, and gives its ink back.
- A line starts once the mouse has moved 4 pixels, a finger 8, or either 20 from the clerk's margin.
  To rule a shorter one, go too far and come back.
- With every tool, the marker shows its column above the deck and its card beside it.
- Coffee has pale bubbles, on the deck and under the clerk's glass. They lie on every spot that he
  can't see, and on no other, so ink is always plain.
- Each job has its own Undo, until the page is reloaded or another tab changes that job's drawing.
  If that tab changes it back, the Undo returns. It goes back 1,000 steps at most, and each nudge is one.
- Press **Drop the deck**. Afterward, click a card or move the slider to see why the clerk chose it.
- Press **Keep drawing**, and he marks his doubts in the margin as you draw. A dot is a tie, and a
  wedge is a wrong card. Where two rivals tie with each other and both beat the next card, the margin
  shows a wedge and a drop reports a tie.
- Drawing, dragging and nudging never move or resize the deck, or move the arrow buttons, in any window,
  scrolled or not. So once the clerk watches, his panel keeps room for a doubt even when he has none.
  In a window too narrow for a doubt to fit there, the panel scrolls.
- A restored deck earns one star, and up to three for using less ink. Stars come with the verdict, so
  leaving during a drop earns none.
- Earned stars are filled, and the others are outlines. The limits for three and two stars are on the
  ticket and the ink bar, and a limit's stars fill once the job has been won within it. A mark on the
  bar gives its drops when pointed at and to a screen reader, and turns gray once the drawing is over it.

The **?** button lists the keys. The game can be played by mouse, touch or keyboard. It isn't designed
for forced colors (high contrast).

| Job | Cards | Markers | Drops of ink | Two stars within | Three stars within |
|-|-|-|-|-|-|
| 1 | 48 | red, blue | 130 | 75 | 52 |
| 2 | 52 | red, blue | 140 | 85 | 56 |
| 3 | 56 | red, blue | 160 | 100 | 64 |
| 4 | 48 | red | 150 | 90 | 62 |
| 5 | 64 | red, blue | 180 | 115 | 74 |
| 6 | 54 | red | 180 | 115 | 78 |
| 7 | 72 | red, blue | 240 | 165 | 120 |

Job 2 has a small splash on its hint's route, so that the clerk is seen to follow a line that's partly
hidden. It hides column 26 on cards 8 to 14, and columns 25 and 27 on cards 9 to 13.

A hint's drawing has to pass at least 1 time in 5 with each end moved at random by up to a column and a
card, and job 7's 1 time in 4. That's measured as the page behaves, where an end that slips off the deck
takes the nearest cell. A lower figure for an end that's aimed again is no fault.

### Adjusting a line

- With **Adjust**, a press picks the line that the eraser would take there, or none, as in the clerk's
  margin. **Previous line** and **Next line** go round the lines in drawing order. The picked line is
  outlined, with a round handle on its start and a square one on its end, and described under the deck.
- The pick lasts through a drop, and through undoing or redoing that line's adjustments. Any other
  change to the drawing ends it, as does changing tool or job.
- Dragging a handle moves that end as far as the pointer moves, and dragging elsewhere on the line
  moves all of it. A handle is drawn 24 pixels across, can be taken from 17 away, and
  outranks any line. Of two in reach the nearer is taken, and the start on a tie.
- A drag starts once the mouse has moved 4 pixels, or a finger 8. It slides along the deck's edge, and
  otherwise holds at the last place that was allowed. Escape or Undo abandons it.
- The arrow buttons nudge the **Start**, the **End** or the **Whole line** by one cell. So do the arrow
  keys on the deck, even with Shift, but not during a drag. With nothing picked they move the marker,
  and Enter picks. Pressing a handle chooses its end, and any other pick chooses Whole line.
- Moving an end rules the line afresh, unless a drag leaves that end where it was. Moving the whole line
  keeps its shape and its ink. Either way it keeps its place above and below the others.
- A line is never cut short, and may reuse its own ink. A nudge that would leave the deck, put one end
  on the other or need more ink than there is does nothing, and the page says which.
- Red and Blue show the picked line's color, and recolor it if the job has that marker.
- Each drag, nudge or recoloring that changes something is saved, and is one step of Undo. It never
  overwrites a change from another tab.
- At 1280 by 800 the whole deck, the arrow buttons and the count of doubts show without scrolling. At
  390 by 800 they fit together once the ticket is scrolled away. Picking a line never shifts the deck.

### The best drawing

- A job's first win keeps its drawing, and so does any win with no more ink than its Best. Like stars,
  best drawings come only from a drop.
- **Back to best**, on the ticket, puts it on the deck as one step of Undo, and never overwrites a change
  from another tab. It's disabled when none is kept, when it's already there, and during a drop or its
  verdict.

## What's saved

- Drawings, stars and best drawings are kept in the browser. Undo ends at a reload, and a browser that
  crashes may lose the last minute's work.
- A save from before there were best drawings opens with all its drawings and stars. A job in it has no
  best drawing until it's won again within its Best. A tab that's still running that older page may
  drop the best drawings when it saves, though not the stars. Beside today's page, it was also seen to
  refuse to save.
- A save from before job 2 had its splash keeps its drawings, its stars and its Best. If the splash has
  spoiled that job's best drawing, Best stays as it was, and **Back to best** is disabled, with no reason
  given, until the job is won again within its Best. The same goes for a win in a tab that's still
  running the page without the splash.
- A save that's edited by hand is believed, scores and all, except that job 2's best drawing has to
  restore its deck. It's held to the limits on ink and markers, but can get around the one on lines by
  leaving gaps in them. Damage that leaves a save readable, such as a changed digit or a misspelled job,
  counts as an edit.
- If a save can't be read, the page says "Your saved game couldn't be read, so this is a new one." A
  screen reader announces that. It covers nothing, and stays until it's dismissed or another tab saves.
  Each visit shows it again until the new game has been saved, which is when the damaged text is set
  aside in the browser.
- When another tab saves or mends, that message goes, and the deck moves up by its row, even in the
  middle of a line.
- A tab that holds a game, which it has read or saved, mends a damaged save as soon as it learns of the
  damage. It says nothing, and the damaged text is set aside. If storage is full, it tries again each
  second. A tab that holds no game mends nothing, and a save that's been cleared isn't brought back.
- If the tab can't mend the save in time, as when it's asleep or storage is full, a new game may still
  replace it. If several tabs were asleep, the first to wake puts back the last save that it saw. A tab
  that's been open since before the page was updated doesn't mend what the newer page may have saved.

## The rules that it keeps

The clerk reads an edge in 40 columns, each of them bare, red, blue or hidden by coffee. Two cards
differ by the number of columns that are visible on both and don't look the same. In a tie he takes
the card that he comes to first in the shuffled heap, and goes on, but the drawing has failed.

A line ends where it was aimed, whatever the clerk says while it's drawn or adjusted. If an open tab
can mend a damaged save, no stars, lines or best drawings are lost to that damage.

An adjustment changes only the picked line, and never takes a drawing past its ink, its markers or the
deck's edge. Hand edits aside, a best drawing restores its deck with exactly the Best ink, whatever is
drawn or dropped afterward, in any tab. Older saves open with all their drawings and stars.

### Proved

These are proved of the functions in site/src/rules, for every call that returns. That the page gives
those functions the right input, shows their answers, and saves them across a reload is only tested.

| The clerk | File |
|-|-|
| The rebuilt deck has every card exactly once, and starts with the top card. | rebuild.stet |
| He compares two cards by counting the columns that differ and have coffee on neither. | slices.stet |
| He always takes the closest match that's left. In a tie, he takes the one that comes first in the shuffled heap. | rebuild.stet, clerk.stet |
| He doesn't know the true order. Given two heaps and top cards that look the same, he makes the same picks. | rebuild.stet |
| A deck passes exactly when it ends up in order with no tie, not even one that he guessed right. | verdict.stet, report.stet |
| That happens exactly when every card matches the next one better than any further down. So the shuffle can't change whether a deck passes, or where it first fails. | verdict.stet |
| After a drop, each guess is marked as a tie. Any other pick is marked as a wrong card exactly when it doesn't belong after the card above. His counts of ties and misplaced cards are right. | verdict.stet, report.stet |
| His magnifying glass gets the card that he took, and the best match among those left. After a wrong card, it gets the right one in place of that match, if the right one is left. | report.stet |
| He has one doubt for each card after which he could go wrong, and no others, from the top down. Each names the best-matching wrong card, and says whether it ties with the right one or beats it. | verdict.stet |
| His first doubt is where a drop would first fail. The drop names the same kind of fault, unless two wrong cards tie with each other and both beat the right one. | verdict.stet |

| Drawing | File |
|-|-|
| At each spot the clerk sees coffee if a stain hides it. Otherwise he sees the last line to pass within two columns on that card, or bare card if none did. | deck.stet |
| A drawing never has more ink than it was given, more than eight lines, or a marker that it wasn't given. Within those limits a new line is always added, as far as the ink lasts, and the others don't change. | drawing.stet |
| The eraser takes only the top line at its spot, and gives that line's ink back. | drawing.stet, deck.stet |
| A ruled line joins its ends with no gaps, using the least ink possible. A freehand line runs from its start to the pointer with no gaps. | strokes.stet |
| Moving a whole line keeps its shape, color and ink. Moving one end leaves the other in place, and joins them as a ruled line does. Neither takes a line off the deck. | adjustment.stet |
| A move is refused exactly when it would leave the deck, put one end on the other, or need more than the line's own ink plus what's spare. | adjustment.stet |
| An adjusted line replaces the old one whole, or not at all if the ink or markers don't allow it. The other lines and their order don't change. | drawing.stet |

| Jobs and scores | File |
|-|-|
| Each job lists more cards than there are columns, and ink for two lines down the whole deck but not for four. Using less ink never earns fewer stars. | jobs.stet |
| The record of the player's games gives a drawing back as it was put in. Putting one in changes no stars, no best drawing and no other job's drawing. | record.stet |
| A change to a drawing is recorded exactly when it was made from the job's latest drawing, so it can't overwrite a newer one. | record.stet |
| Best is the least ink of any recorded win, and a win never takes away a star. | record.stet |
| A win becomes the job's best drawing unless an earlier win took less ink. Winning another job leaves it alone. If Best is the ink of the best drawing, the two still agree after any later win. | record.stet |
| A best drawing is given back as it was won. Job 2's is given back exactly when it still restores the deck, now that there's a splash. That's checked each time it's read, by a check that's proved to agree with the clerk. | record.stet, jobs.stet |

Adding or erasing a line, inking the deck, rebuilding it, and finding the faults and doubts are also
proved never to stop with an error (a panic). Rebuilding is proved always to finish.

The compiler checks that a win is recorded only by the code that awards stars (app.stet), and that
only record.stet can write to the record's drawings and scores.

### Only tested

The proofs stop at the functions' results. These feed them, or use what they return:

- **The shuffle.** It's proved to keep every card, and is never shown the slices. That it really mixes
  the cards, and differently on each drop, is only tested.
- **One straight line fails on every deck.** It's proved that a ruled line leaves alone the cards
  beyond its ends, and that two cards below the top that look the same always fail. A test tries every
  line that this leaves, in both colors, which is about 16,000 for each deck. It draws them downward,
  and generated lines test that a line is the same from either end.
- **The jobs.** Tests check that each job hands out the cards, markers, ink and stars in the table under
  "How to play", and check totals of where its coffee lies. Every job can be done for three stars.
- **The hints.** Each of the seven has a drawing that follows it and works within the job's supplies,
  though not every drawing that follows a hint does. With its ends moved at random, each still passes
  as often as "How to play" says.
- **Job 2's splash** is checked spot by spot, and read back from the deck and the glass. With its ends
  moved, that job's hint passes about 30 times in 100, or 18 if an end that slips off is aimed again.
- **Job 7's hint** spells out five lines, in 60 words at most, and the tests read its drawing from those
  words. With its ends moved, it has to pass 1 time in 4. It passes about 39 times in 100, or 31 if an
  end that slips off the deck is aimed again. With the hint open at 1280 by 800, **Drop the deck** shows
  without scrolling.
- **Shapes.** That a ruled line is straight, that a freehand line follows the path that the pointer
  took, apart from the corners that it cuts, and which spots a stain hides.
- **The clerk's remarks,** which are compared with the cards under the glass on generated decks.
- **Stars on the page.** Only a restored deck earns them. After every event in the page tests, two
  tested claims in state/game.stet check that the verdict is about the drawing on the desk, and that
  a win has been given its stars.
- **Undo and other tabs.** Undo and Redo are compared with a plain model. That the desk tells the
  record which drawing the player really saw is tested for each move.
- **Adjusting on the page.** Which line and which handle a press takes, how long a pick lasts, how far a
  drag slides, and which reason is given for a refusal. So is that the page hands the rules the picked
  line and the job's number of cards. No screen reader has been tried on the line's description.
- **That the deck stays still.** Slow drags and nudges clear the last doubt on a scrolled page, and at ten
  widths, no move may change the page's length or shift the deck or the arrows. The tests' browser has
  no scroll bars that take up room, so those were only tried by hand.
- **That a best drawing restores its deck.** Outside job 2, the record believes the drawing that it's
  told has won. In one test, two tabs adjust, undo and drop at random, and the clerk checks the best
  drawing after each step. Others cover a tab that missed a save, **Back to best**, and opening an older
  save, including wins from before the splash that it did and didn't spoil.
- **Who is told of a lost save,** on saves that are cut short, garbled or out of range. The tests see
  that the message is an alert, but no screen reader has been tried.
- **Mending a save.** Two tabs draw and reload at random while the save is damaged, edited and cleared,
  and what's stored is compared with a plain model. Other tests cover a hidden tab, one that missed the
  damage, and full storage.
- **Coffee's bubbles.** Three cards of each deck are read back in gray at a phone's size, and the
  bubbles under the glass are compared with its cards.
- **How stars are drawn,** and the marks on the ink bar, for every job and score. That the outlines
  stand out, and that the bubbles look like coffee, was only judged from pictures.
- **The rest of the page:** that the canvas, the glass, the paper and the figures show what the rules
  worked out, and the gestures, undo and the browser's storage. One test plays all seven jobs.

Nothing checks that a printed picture looks like its subject. Where the page calls the rules, the
bounds on a cell or a place in the stack are checked at run time.

## The code

In site/src, rules/ has plain functions and their claims, state/ has the vars, paint/ draws on the
canvas, and views/ has the markup. The lemmas that show that the clerk is blind are in rules/proofs.

It uses Stet's look, icons, tabs, dialog, toasts, tooltips, shortcuts and extra/undo. It leaves out
extra/zoomable, in which a drag pans the picture, because here a drag has to draw. The message about a
lost save is the look's alert and not a toast, which would cover **Drop the deck** on a phone. A
refused nudge is explained under the deck for the same reason: a toast could cover the count of doubts.

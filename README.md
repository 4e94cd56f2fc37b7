# Stripe the Deck

A puzzle about dropped punched cards. Draw a few marker lines across a deck's edge, drop the deck,
and watch a clerk rebuild it from nothing but each card's slice of your drawing. Every card prints
one line of a picture, so the paper shows how he did. There are seven decks, all too thick for one
diagonal, and most of them stained with coffee.

    stet run --watch    # serves the page, and needs Node 22.15 or later
    stet test           # the page tests need Chromium
    stet prove

It's written in Stet. Stet's pages are experimental, and this one has been tried only in Chromium.

## How to play

- Drag across the deck in red or blue, with the ruler or freehand. A click alone draws nothing. The
  eraser takes away a whole line, and gives its ink back.
- Press **Drop the deck**. Afterward, click a card or move the slider to see why the clerk chose it.
- Press **Keep drawing**, and he marks his doubts in the margin as you draw. A dot is a tie, and a
  wedge is a wrong card.
- A restored deck earns one star, and up to three for using less ink. Drawings and stars are kept in
  the browser.

The **?** button lists the keys. The game can be played by mouse, touch or keyboard.

| Job | Cards | Markers | Drops of ink | Two stars within | Three stars within |
|-|-|-|-|-|-|
| 1 | 48 | red, blue | 130 | 75 | 52 |
| 2 | 52 | red, blue | 140 | 85 | 56 |
| 3 | 56 | red, blue | 160 | 100 | 64 |
| 4 | 48 | red | 150 | 90 | 62 |
| 5 | 64 | red, blue | 180 | 115 | 74 |
| 6 | 54 | red | 180 | 115 | 78 |
| 7 | 72 | red, blue | 240 | 165 | 120 |

## The rules that it keeps

The clerk reads an edge in 40 columns, each of them bare, red, blue or hidden by coffee. Two cards
differ by the number of columns that are visible on both and don't look the same. In a tie he takes
the card that he comes to first in the shuffled heap, and goes on, but the drawing has failed.

These are proved, in site/src/rules, for every call that returns:

| Rule | File |
|-|-|
| The rebuilt deck has every card exactly once, and starts with the top card. | rebuild.stet |
| No card left on the floor is ever a closer match than the one that the clerk takes. | rebuild.stet |
| A match counts just the columns that differ and have coffee on neither card. | slices.stet |
| A deck never passes if it's out of order, or if there was a tie, even one that was guessed right. | verdict.stet |
| A deck passes exactly when each card is closer to the next than to any further down. So the shuffle can't change whether it passes. | verdict.stet |
| The clerk has no doubts exactly when the deck would pass. | verdict.stet |
| A drawing never has more ink than it was given, more than eight lines, or a marker that it wasn't given. | drawing.stet |
| One touch of the nib inks just the columns under it, and never shows through coffee. | deck.stet |
| Recording a win never takes away a star. | record.stet |

The clerk doesn't know the true order because the function that chooses, in clerk.stet, is given only
the last slice and the shuffled slices, with no card numbers. That's its design, and not a claim.

These are only tested:

- Every job can be done for three stars, and the first six hints lead to drawings that work.
- One straight line fails on every deck. That's tried on both diagonals and on generated lines.
- Which spots a line or a stain covers, and so how much ink a line takes.
- Which cards the clerk flags and names, and his counts of ties and misplaced cards.
- The page itself: that the canvas, the glass, the paper and the figures show what the rules worked
  out, that only a restored deck earns stars, and the gestures, undo and saving.

## The code

In site/src, rules/ has plain functions and their claims, state/ has the vars, paint/ draws on the
canvas, and views/ has the markup.

It uses Stet's look, icons, tabs, dialog, toasts, tooltips, shortcuts and extra/undo. It leaves out
extra/zoomable, in which a drag pans the picture, because here a drag has to draw.

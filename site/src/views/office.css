.office { display: grid; gap: 0.7rem; padding: 1rem; border-radius: 14px; background: var(--panel) }
.buttons { display: flex; gap: 0.5rem }
.buttons button { flex: 1; min-height: 2.8rem; font: bold 1rem var(--font-mono) }
.buttons button:not(.primary) { background: var(--edge) }
.remark { min-height: 2lh }
input[type="range"] { width: 100% }
.stepper { display: flex; align-items: center; justify-content: space-between; margin: -0.3rem 0 }

/* There's always room for a doubt. If the page's length changed as doubts came and went, it would
   scroll or lose its scroll bar, and so move the deck in the middle of a line.

   The height was measured with a doubt showing. In rem, the buttons take 2.8, the speaker 3.5, the
   glass 7.75, the stepper 1.05, a remark of two lines 2.7, and the gaps and padding 4.8. That's
   22.6, and the rest is to spare.

   If the panel gains a row, add its height and one gap here and in the narrow layout below. The
   test "the clerk's panel holds a whole doubt…" in steadiness.tests fails if the remark no longer
   fits, so have it measure the new row if that comes last. */
.watching { height: calc(23rem + var(--touch-room, 0rem)); align-content: start; overflow-y: auto }

/* The look's text and buttons are larger on a touch screen, which takes 0.8rem more. */
@media (any-pointer: coarse) {
  .watching { --touch-room: 1rem }
}

@media (width < 64rem) {
  .office { border-radius: 0 0 14px 14px }

  /* The glass grows with the column, to 10.45rem at its widest. That makes 25.3rem in all. */
  .watching { height: calc(25.75rem + var(--touch-room, 0rem)) }
}

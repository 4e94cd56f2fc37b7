.controls {
  grid-column: 1 / -1;
  display: grid;
  grid-template: "picked picked refusal" "lines parts arrows" / auto auto 12.5rem;
  gap: 0.3rem 0.7rem;
  padding: 0.4rem 0.8rem 0.5rem;
  background: var(--panel);
}

/* The longest texts, unseen, give these two their room. What they really say has no say in it. */
p { contain: size }
.controls::before { grid-area: picked; content: attr(data-longest-description); visibility: hidden }
.controls::after { grid-area: refusal; content: attr(data-longest-excuse); visibility: hidden }
p, .controls::before, .controls::after { font-size: 0.92rem }

.picked { grid-area: picked }
.refusal { grid-area: refusal; color: var(--alarm) }
.lines { grid-area: lines }
.parts { grid-area: parts }
.arrows { grid-area: arrows }

/* Two quick taps are two nudges, and not a zoom. */
button { flex: auto; padding-inline: 0.4rem; touch-action: manipulation }

@media (width < 64rem) {
  .controls { grid-template: "lines" "picked" "parts" "arrows" "refusal" }
  .arrows button { min-height: 2.5rem }
}

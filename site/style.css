@import "stet/look";

@palette { color: #f2b544; gray: cool }

:root {
  --font-mono: ui-monospace, Menlo, Consolas, "Liberation Mono", monospace;
  --font-heading: var(--font-mono);
  --font-size: 15px;
  --manila: #f1e3ba;
  --desk: #1d3638;
  --panel: #182b2e;
  --backdrop: #0f1d20;
  --edge: #34504f;
  --faint: #a3b8b5;
  --red: #d8352a;
  --blue: #3a72dd;
  --alarm: #ff8577;
  --calm: #8fdcae;
  --gold: #f2b544;
}

html, body, main { background: var(--backdrop) }
h1, h2, p { margin: 0 }
h2 { font-family: var(--font-mono) }

/* The look would lengthen the page while it says that a line wasn't saved, and so move the deck. */
body { padding: 0 }

/* The width also follows the window's height, so that the whole deck is in view. */
main {
  max-width: clamp(66rem, 158dvh + 7rem, 104rem);
  margin: 0 auto;
  padding: 0.75rem 1.25rem 1.25rem;
}

.masthead {
  display: flex;
  flex-wrap: wrap;
  align-items: center;
  gap: 0.5rem 1rem;
  margin-bottom: 0.75rem;
}

h1 {
  display: flex;
  align-items: center;
  gap: 0.7rem;
  margin-right: auto;
  color: var(--manila);
  font-size: 1.5rem;
}

/* A little striped deck. */
h1::before {
  content: "";
  width: 2.3rem;
  height: 28px;
  border-radius: 2px;
  background:
    repeating-linear-gradient(transparent 0 3px, #0005 3px 4px),
    linear-gradient(40deg, var(--manila) 40%, var(--red) 40% 60%, var(--manila) 60%);
}

[role="tablist"] { gap: 0.25rem; border: 0; box-shadow: none }

[role="tab"] {
  display: grid;
  gap: 0;
  margin: 0;
  padding: 0.3rem 0.7rem;
  border: 0;
  border-radius: 8px;
  color: var(--faint);
  font: bold 0.85rem/1.25 var(--font-mono);
}

[role="tab"] .stars { margin-block: 0.1rem }
[role="tab"][aria-selected="true"] { background: var(--edge); color: white; box-shadow: none }

.room {
  display: grid;
  grid-template-columns: minmax(0, 1fr) 21rem;
  align-items: start;
  gap: 1rem;
  margin: 0;
  padding: 0;
}

.worktop {
  display: grid;
  grid-template-columns: minmax(0, 720fr) minmax(0, 270fr);
  overflow: hidden;
  border-radius: 14px;
  background: radial-gradient(ellipse at 38% 35%, #2a4a4a, var(--desk) 75%);
}

canvas {
  display: block;
  width: 100%;
  height: auto;
  outline-offset: -4px;
  cursor: crosshair;
  touch-action: none;
  user-select: none;
}

.paperwork { display: grid; gap: 1rem }

/* A fieldset is only used to disable many buttons at once, so it has no frame. */
fieldset { min-width: 0; margin: 0; border: 0; border-radius: 0 }

/* A row of buttons in the toolbar or in Adjust's controls. */
.group {
  display: flex;
  flex-flow: row;
  gap: 2px;
  padding: 3px;
  border-radius: 10px;
  background: var(--backdrop);
}

.group button { color: var(--faint) }
.group button[aria-pressed="true"] { background: var(--edge); color: white }

.eyebrow {
  color: var(--faint);
  font: bold 0.75rem var(--font-mono);
  letter-spacing: 0.04em;
}

/* On a narrow screen everything is in one column, with the clerk right under the deck. A finger
   can't scroll by the deck, so the column is kept too narrow for that to fill a low screen. */
@media (width < 64rem) {
  main { max-width: clamp(22rem, 100svh, 42rem); padding: 0.5rem 0.5rem 1.5rem }
  h1 { font-size: 1.25rem }
  [role="tablist"] { order: 1; width: 100%; gap: 0 }
  [role="tab"] { flex: 1; justify-content: center; padding-inline: 0; font-size: 0.78rem }
  .room { grid-template-columns: minmax(0, 1fr); gap: 0 }
  .worktop, .paperwork { display: contents }
  canvas { background: var(--desk) }
  .ticket { order: -1; margin-bottom: 0.75rem }
  .printout { order: 1; max-width: 18rem; margin: 1rem auto 0 }
}

// The clerk's magnifying glass, with one card and the candidates to follow it.
import ../paint/colors
import ../rules/report { Comparison }
import ../rules/slices { Slice, clash, columns, difference }

pub view Loupe(deck: [Slice], comparison: Comparison) {
  held = deck[comparison.card]

  <div class="loupe">
    <div class="held">
      <p><b>"Card {comparison.card + 1}"</b>" "<span>"the one to match"</span></p>
      <Strip slice={held} against={held}/>
    </div>
    for rank, card in comparison.candidates key rank {
      <div>
        <p>
          <b>"Card {card + 1}"</b>" "
          <span class="score {comparison.fault?.name else "clear"}">
            {difference(held, deck[card]).with_noun("difference", "differences")}
          </span>
        </p>
        <Strip slice={deck[card]} against={held}/>
      </div>
    }
  </div>
}

// Each column that differs gets a dot.
view Strip(slice: Slice, against: Slice) {
  <svg viewBox="0 0 {columns * 10} 18" aria-hidden="true">
    for column in 0..columns {
      <rect x={column * 10} width="9.3" height="18" fill={colors.of_spot(slice[column])}/>
      if slice[column] == :coffee { <Froth left={column * 10}/> }
      if clash(slice[column], against[column]) {
        <circle
          cx={F64(column * 10) + 4.65}
          cy="9"
          r="3.2"
          fill="black"
          stroke="white"
          stroke-width="1.2"
        />
      }
    }
  </svg>
}

// The bubbles are smaller than a dot and off its line, so that they aren't taken for differences.
view Froth(left: Int) {
  <g class="froth" fill={colors.froth}>
    <circle cx={left + 3} cy="5" r="1.7"/>
    <circle cx={left + 6} cy="13" r="2.1"/>
  </g>
}

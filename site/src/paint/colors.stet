import ../rules/slices { Spot }
import ../rules/verdict { Fault }

pub const dark = "#10201f"
pub const label = "#93a9a6"

// The handle that a nudge would move.
pub const chosen = "#ffd23f"

// The bubbles on coffee, which tell it from ink without the help of color.
pub const froth = "#dcb680"

pub table of_spot(spot: Spot) -> Literal {
  :bare       => "#ecdcb0"
  :ink(:red)  => "#d8352a"
  :ink(:blue) => "#2356b8"
  :coffee     => "#6b4020"
}

pub table of_fault(fault: Fault?) -> Literal {
  none              => "#8fdcae"
  some(:tie)        => "#f2b544"
  some(:wrong_card) => "#ff8577"
}

pub fn font(size: Int) -> Text { "bold {size}px ui-monospace, Menlo, Consolas, monospace" }

// Everything that has a keyboard shortcut.
import widgets/shortcuts { Command }
import ../rules/slices { Marker }
import ./desk
import ./game
import ./hand { Tool }

pub type Move = marker(Marker) | tool(Tool) | cancel | undo | redo | clear | move_on

pub const all: List<Command<Move>> = [
  Command { id: :marker(:red), label: "Red marker", keys: "r" },
  Command { id: :marker(:blue), label: "Blue marker", keys: "b" },
  Command { id: :tool(:ruler), label: "Ruler", keys: "l" },
  Command { id: :tool(:freehand), label: "Freehand", keys: "f" },
  Command { id: :tool(:eraser), label: "Eraser", keys: "e" },
  Command { id: :tool(:adjust), label: "Adjust", keys: "a" },
  Command { id: :cancel, label: "Abandon a line or drag", keys: "escape" },
  Command { id: :undo, label: "Undo", keys: "mod+z" },
  Command { id: :redo, label: "Redo", keys: "mod+shift+z" },
  Command { id: :clear, label: "Clear", keys: "c" },
  Command { id: :move_on, label: "Drop, skip, go on", keys: "d" },
]

pub fn run(move: Move) {
  if not game.is_drawing and move != :move_on { return }

  // In the middle of a line or a drag, Undo takes back just that.
  was_busy = hand.is_busy
  if move is :cancel | :undo | :redo | :clear { hand.cancel() }
  match move {
    :marker(marker) => hand.pick_marker(marker)
    :tool(tool) => hand.pick_tool(tool)
    :cancel => return
    :undo => if not was_busy { desk.go_back() }
    :redo => desk.go_forward()
    :clear => desk.clear()
    :move_on => game.move_on()
  }
}

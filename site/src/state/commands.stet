// What the buttons and the keyboard's shortcuts do.
import widgets/shortcuts { Command }
import ./hand
import ./mode
import ./pencil
import ./play
import ./tutor
import ./visit

pub type Order = undo | redo | clear | hint | pencil | cancel

pub const commands: List<Command<Order>> = [
  Command { id: :undo, label: "Undo", keys: "mod+z" },
  Command { id: :redo, label: "Redo", keys: "mod+shift+z" },
  Command { id: :hint, label: "Hint", keys: "h" },
  Command { id: :pencil, label: "Pencil", keys: "p" },
  Command { id: :cancel, label: "Cancel", keys: "escape" },
]

pub fn run(order: Order) {
  if visit.is_surveying { return }
  hand.call_off_move()
  if order != :hint { tutor.close() }
  match order {
    :undo => play.undo()
    :redo => play.redo()
    :clear => play.clear()
    :hint => tutor.open()
    :pencil => if mode.current is not :finale { pencil.toggle() }
    :cancel => pencil.stop_studying()
  }
}

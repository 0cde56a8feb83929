// What the buttons and the keyboard's shortcuts do.
import widgets/shortcuts { Command }
import ./hand
import ./play

pub type Order = undo | redo | clear | cancel

pub const commands: List<Command<Order>> = [
  Command { id: :undo, label: "Undo", keys: "mod+z" },
  Command { id: :redo, label: "Redo", keys: "mod+shift+z" },
  Command { id: :cancel, label: "Cancel", keys: "escape" },
]

pub fn run(order: Order) {
  hand.drop()
  match order {
    :undo => play.undo()
    :redo => play.redo()
    :clear => play.clear()
    :cancel => return
  }
}

// The keyboard's commands.
import widgets/shortcuts { Command }
import ./village { Heading }

pub type Order = walk(Heading) | undo | redo | start_over | hint

pub const commands: List<Command<Order>> = [
  Command { id: Order.walk(:north), label: "Walk up", keys: "up" },
  Command { id: Order.walk(:south), label: "Walk down", keys: "down" },
  Command { id: Order.walk(:west), label: "Walk left", keys: "left" },
  Command { id: Order.walk(:east), label: "Walk right", keys: "right" },
  Command { id: Order.undo, label: "Undo a step", keys: "backspace" },
  Command { id: Order.redo, label: "Redo the whole line", keys: "y" },
  Command { id: Order.start_over, label: "Start over", keys: "r" },
  Command { id: Order.hint, label: "Get a hint", keys: "h" },
]

// What the keys do.
import widgets/shortcuts { Command }

pub type Order = undo | restart | hint | wait | nights | sound | help

pub const commands: List<Command<Order>> = [
  Command { id: Order.undo, label: "Undo", keys: "u" },
  Command { id: Order.restart, label: "Restart the night", keys: "r" },
  Command { id: Order.hint, label: "Hint", keys: "h" },
  Command { id: Order.wait, label: "Wait", keys: "w" },
  Command { id: Order.nights, label: "Choose a night", keys: "n" },
  Command { id: Order.sound, label: "Sound on or off", keys: "m" },
  Command { id: Order.help, label: "How to play", keys: "?" },
]

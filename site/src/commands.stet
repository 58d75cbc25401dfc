// The keys that work anywhere on the page.
import widgets/shortcuts { Command }

pub type Order = bigger | smaller | hint | undo | restart | mute | help

pub const commands: List<Command<Order>> = [
  Command { id: Order.bigger, label: "Bigger puff", keys: "x" },
  Command { id: Order.smaller, label: "Smaller puff", keys: "z" },
  Command { id: Order.hint, label: "Hint, and then Show me or Go back", keys: "h" },
  Command { id: Order.undo, label: "Take back a breath, or starting over", keys: "u" },
  Command { id: Order.restart, label: "Start the dive over", keys: "r" },
  Command { id: Order.mute, label: "Sound on or off", keys: "m" },
  Command { id: Order.help, label: "Show this help", keys: "?" },
]

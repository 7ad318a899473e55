import widgets/shortcuts { Command }

pub type Action = undo | restart | hint | creatures | sound | help | raise | lower

pub const all: List<Command<Action>> = [
  Command { id: :undo, label: "Undo", keys: "u" },
  Command { id: :restart, label: "Restart", keys: "r" },
  Command { id: :hint, label: "Hint", keys: "h" },
  Command { id: :creatures, label: "Creatures", keys: "c" },
  Command { id: :sound, label: "Sound on or off", keys: "m" },
  Command { id: :help, label: "How to play", keys: "?" },
]

const nudges: List<Command<Action>> = [
  Command { id: :raise, label: "Raise", keys: "up" },
  Command { id: :lower, label: "Lower", keys: "down" },
]

// Restart and Hint would change the round that waits behind a draft.
pub const kinking: List<Command<Action>> = all.filter(command => command.id is not :restart | :hint)
pub const posing: List<Command<Action>> = nudges + kinking

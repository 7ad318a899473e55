import widgets/shortcuts { Command }

pub type Action = undo | restart | hint | creatures | sound | help

pub const all: List<Command<Action>> = [
  Command { id: :undo, label: "Undo", keys: "u" },
  Command { id: :restart, label: "Restart", keys: "r" },
  Command { id: :hint, label: "Hint", keys: "h" },
  Command { id: :creatures, label: "Creatures", keys: "c" },
  Command { id: :sound, label: "Sound on or off", keys: "m" },
  Command { id: :help, label: "How to play", keys: "?" },
]

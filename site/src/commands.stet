// The page's keyboard shortcuts.
import widgets/shortcuts { Command }

pub type Action = safe_waits | hint | put_down | undo | new_game | mute | help

pub const all: List<Command<Action>> = [
  Command { id: :safe_waits, label: "Mark the safe waits", keys: "s" },
  Command { id: :hint, label: "Hint", keys: "h" },
  Command { id: :put_down, label: "Stop tracing", keys: "escape" },
  Command { id: :undo, label: "Undo", keys: "u" },
  Command { id: :new_game, label: "New game", keys: "n" },
  Command { id: :mute, label: "Mute", keys: "m" },
  Command { id: :help, label: "How to play", keys: "?" },
]

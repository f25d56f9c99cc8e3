// The keyboard's shortcuts.
import widgets/shortcuts { Command }

pub type Order = check | invert | undo | redo | see_as_hare | see_as_fox | see_as_lynx | explain

const all: List<Command<Order>> = [
  Command { id: :check, label: "Finish the round", keys: "n" },
  Command { id: :invert, label: "Invert the crosses", keys: "i" },
  Command { id: :undo, label: "Undo", keys: "mod+z" },
  Command { id: :redo, label: "Redo", keys: "mod+shift+z" },
  Command { id: :see_as_hare, label: "See as Hare", keys: "h" },
  Command { id: :see_as_fox, label: "See as Fox", keys: "f" },
  Command { id: :see_as_lynx, label: "See as Lynx", keys: "l" },
  Command { id: :explain, label: "Explain a deal", keys: "e" },
]

pub fn offered(has_lynx: Bool) -> List<Command<Order>> {
  all.filter(command => has_lynx or command.id != :see_as_lynx)
}

// What the keyboard can do.
import widgets/shortcuts { Command }
import ./picture
import ./selection
import ./session

pub type Action = next | previous | flip | close | untangle | undo | redo | help

pub const commands: List<Command<Action>> = [
  Command { id: :next, label: "Next chain", keys: "j" },
  Command { id: :previous, label: "Previous chain", keys: "k" },
  Command { id: :flip, label: "Flip the chain between old and new", keys: "f" },
  Command { id: :close, label: "Close the chain", keys: "escape" },
  Command { id: :untangle, label: "Untangle the map, or put it back", keys: "u" },
  Command { id: :undo, label: "Undo", keys: "mod+z" },
  Command { id: :redo, label: "Redo", keys: "mod+shift+z" },
  Command { id: :help, label: "Show this help", keys: "?" },
]

pub var shows_help = false

pub fn close_help() { @shows_help = false }

pub fn run(action: Action) {
  match action {
    :next => selection.select_neighbor(1)
    :previous => selection.select_neighbor(-1)
    :flip => if selection.selected is some(chain) { session.flip(chain) }
    :close => selection.select(none)
    :untangle => picture.show_untangled(not picture.is_untangled)
    :undo => session.undo()
    :redo => session.redo()
    :help => @shows_help = true
  }
}

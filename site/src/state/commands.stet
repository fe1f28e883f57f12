// The keyboard's shortcuts.
import browser
import widgets/shortcuts { Command, Listener }
import ./gestures
import ./picking
import ./player
import ./safekeeping
import ./workshop

pub type Action = play | rewind | build | move | remove | undo | redo | let_go | help

// These lists are functions, since as constants they stop the page's claim from being proved.
pub fn all() -> List<Command<Action>> {
  [
    Command { id: :play, label: "Play or pause", keys: "space" },
    Command { id: :rewind, label: "Rewind", keys: "r" },
    Command { id: :build, label: "Build", keys: "b" },
    Command { id: :move, label: "Move", keys: "m" },
    Command { id: :undo, label: "Undo", keys: "mod+z" },
    Command { id: :redo, label: "Redo", keys: "mod+shift+z" },
    Command { id: :remove, label: "Remove what's selected", keys: "delete" },
    Command { id: :let_go, label: "Let go of it, or of a picked row", keys: "escape" },
    Command { id: :help, label: "Help", keys: "?" },
  ]
}

// A Mac's key for deleting is Backspace.
fn aliases() -> List<Command<Action>> {
  [Command { id: :remove, label: "Remove", keys: "backspace" }]
}

var listener = Listener()
pub var is_help_open = false

pub fn show_help(is_open: Bool) { @is_help_open = is_open }

pub fn press(event: KeyEvent) {
  // An open menu or filter keeps all its keys, and a button keeps Space.
  focused = document.active_element
  if focused?.closest("[popover]") is not none { return }
  if event.key == " " and (event.repeat or focused?.tag_name == "BUTTON") { return }
  chosen = @listener.press(event, all() + aliases()) else return
  match chosen {
    :play => player.play_or_pause()
    :rewind => player.rewind()
    :build => gestures.choose_tool(:build)
    :move => gestures.choose_tool(:move)
    :remove => workshop.remove_selected()
    :undo => safekeeping.undo_change()
    :redo => safekeeping.redo_change()
    :let_go => if gestures.is_holding {
      gestures.cancel()
    } else {
      workshop.select(none)
      picking.cancel_pick()
    }
    :help => show_help(true)
  }
}

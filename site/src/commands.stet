// What the keyboard can do from anywhere on the page.
import widgets/shortcuts { Command }
import ./editor
import ./playback

pub type Verb = play | mute | undo | redo | remove | deselect | help

pub const all: List<Command<Verb>> = [
  Command { id: :play, label: "Start or stop", keys: "p" },
  Command { id: :mute, label: "Mute", keys: "m" },
  Command { id: :undo, label: "Undo", keys: "mod+z" },
  Command { id: :redo, label: "Redo", keys: "mod+shift+z" },
  Command { id: :remove, label: "Remove what's selected", keys: "delete" },
  Command { id: :deselect, label: "Select nothing", keys: "escape" },
  Command { id: :help, label: "How it works", keys: "?" },
]

// A Mac's Delete key is Backspace.
const aliases: List<Command<Verb>> = [Command { id: :remove, label: "Remove", keys: "backspace" }]

pub var shows_help = false

var listener = shortcuts.Listener()

pub fn show_help(is_shown: Bool) { @shows_help = is_shown }

pub fn press(key: KeyEvent) {
  match @listener.press(key, all + aliases) else return {
    :play => playback.toggle()
    :mute => playback.toggle_mute()
    :undo => editor.undo()
    :redo => editor.redo()
    :remove => editor.remove_selected()
    :deselect => editor.select(:nothing)
    :help => show_help(true)
  }
}

// The keyboard's shortcuts.
import widgets/shortcuts { Command }
import ./game

pub type Request = hint | undo

pub const commands: List<Command<Request>> = [
  Command { id: Request.hint, label: "Ask for a hint", keys: "h" },
  Command { id: Request.undo, label: "Undo a day", keys: "u" },
]

var listener = shortcuts.Listener()

pub fn press(event: KeyEvent) {
  request = @listener.press(event, commands) else return
  match request {
    :hint => game.ask_for_hint()
    :undo => game.undo()
  }
}

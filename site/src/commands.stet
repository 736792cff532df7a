// The keyboard's shortcuts.
import widgets/shortcuts { Command }
import ./hand
import ./history
import ./settings
import ./studio

pub type Order = undo | redo | pause | replay | drop_stroke

pub const all: List<Command<Order>> = [
  Command { id: :pause, label: "Pause or play", keys: "p" },
  Command { id: :replay, label: "Replay", keys: "r" },
  Command { id: :undo, label: "Undo", keys: "mod+z" },
  Command { id: :redo, label: "Redo", keys: "mod+shift+z" },
  Command { id: :drop_stroke, label: "Drop the stroke that you’re drawing", keys: "escape" },
]

var listener = shortcuts.Listener()

pub fn hear(key: KeyEvent) {
  order = @listener.press(key, all) else return
  match order {
    :undo => history.step_back()
    :redo => history.step_forward()
    :pause => settings.toggle_pause()
    :replay => studio.replay()
    :drop_stroke => hand.cancel()
  }
}

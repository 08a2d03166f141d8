// The keyboard shortcuts.
import widgets/shortcuts { Command }
import ./desk
import ./launch
import ./replay

pub type Action = fly | play | skip | deselect | undo | redo

pub const commands = [
  Command { id: Action.fly, label: "Fly the plan", keys: "f" },
  Command { id: Action.play, label: "Play or pause", keys: "p" },
  Command { id: Action.skip, label: "Skip to the end", keys: "e" },
  Command { id: Action.deselect, label: "Back to the fleet", keys: "escape" },
  Command { id: Action.undo, label: "Undo", keys: "mod+z" },
  Command { id: Action.redo, label: "Redo", keys: "mod+shift+z" },
]

var listener = shortcuts.Listener()

pub fn press(event: KeyEvent) {
  action = @listener.press(event, commands) else return
  match action {
    :fly => launch.fly()
    :play => replay.play_or_pause()
    :skip => replay.go_to(replay.length)
    :deselect => replay.select(none)
    :undo => desk.step_back()
    :redo => desk.step_forward()
  }
}

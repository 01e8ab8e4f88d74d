// The keyboard shortcuts for planning a year.
import widgets/shortcuts { Command }

import ./game
import ./rules/plan { Work }
import ./words

pub type Shortcut = pick(Work) | undo | switch_spring

pub const commands: List<Command<Shortcut>> = Work.all.map(work => Command {
  id: Shortcut.pick(work),
  label: words.work(work),
  keys: "{Int(work) + 1}",
})
  + [
    Command { id: Shortcut.undo, label: "Undo", keys: "mod+z" },
    Command { id: Shortcut.switch_spring, label: "This spring or next", keys: "n" },
  ]

var listener = shortcuts.Listener()

pub fn press(event: KeyEvent) {
  if not game.is_planning { return }
  shortcut = @listener.press(event, commands) else return
  match shortcut {
    :pick(work) => game.pick_tool(work)
    :undo => game.undo_job()
    :switch_spring => game.pick_spring(if game.is_looking_ahead { :this } else { :next })
  }
}

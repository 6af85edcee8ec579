// The keyboard's shortcuts.
import widgets/shortcuts { Command }
import ./arranging
import ./changes
import ./engine
import ./orders { Order }
import ./pots { Pot }
import ./status { Status }
import ./train { Rows }

var listener = shortcuts.Listener()

pub fn hear(key: KeyEvent) {
  seen = engine.status else return
  order = @listener.press(key, commands(seen)) else return
  changes.send_shortcut(order, key)
}

// The shortcuts that apply now.
pub fn commands(status: Status) -> List<Command<Order>> {
  var all: List<Command<Order>> = [
    Command { id: :set_running(not status.is_running), label: "Stop or run the press", keys: "p" },
    Command { id: :add_roller, label: "Add a roller", keys: "a" },
    Command { id: :wash_up, label: "Wash the press", keys: "w" },
    Command { id: :fresh_ink, label: "Fresh ink", keys: "f" },
    Command { id: :undo, label: "Undo", keys: "mod+z" },
    Command { id: :pick_up(:rag), label: "Rag", keys: "r" },
  ]

  for index, pot in Pot.all {
    all.push(Command {
      id: :pick_up(:ink(pot)),
      label: "{pot.label} ink",
      keys: shortcuts.Keys("{index + 1}"),
    })
  }

  if status.picked is some(mount) {
    all.extend([
      Command { id: resizing(mount.rows - 1), label: "Make the roller smaller", keys: "[" },
      Command { id: resizing(mount.rows + 1), label: "Make the roller larger", keys: "]" },
      Command { id: :set_sliding(not mount.slides), label: "Start or stop its sliding", keys: "s" },
      Command { id: :remove_roller, label: "Take the roller out", keys: "x" },
    ])
  }

  all
}

fn resizing(rows: Int) -> Order {
  :resize_roller(Rows(rows.clamp(train.fewest_rows, arranging.most_rows)))
}

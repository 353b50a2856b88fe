// The screens, and the keyboard's way to everything.
import widgets/shortcuts { Command }
import ./dialogs
import ./state

pub table Screen | label: Str          | letter: Str {
  board          | "Board"             | "b"
  plan           | "Season plan"       | "p"
  species        | "Species and rules" | "s"
}

pub type Order = show(Screen) | add_patch | open_patch(Int) | find | undo | redo

pub var screen = Screen.board

pub live all = commands()

fn commands() -> List<Command<Order>> {
  var list: List<Command<Order>> = [
    Command { id: :find, label: "Find a patch or a command", keys: "mod+k" },
    Command { id: :add_patch, label: "Add a patch", keys: "n" },
    Command { id: :undo, label: "Undo", keys: "mod+z" },
    Command { id: :redo, label: "Redo", keys: "mod+shift+z" },
  ]

  for it in Screen.all {
    list.push(Command { id: :show(it), label: "Go to {it.label}", keys: "g {it.letter}" })
  }

  for patch in state.board.stream.patches {
    list.push(Command { id: :open_patch(patch.id), label: patch.name })
  }

  list
}

pub fn run(order: Order) {
  match order {
    :show(next) => @screen = next
    :add_patch => dialogs.open(:new_patch)
    :open_patch(id) => dialogs.open_sheet(id)
    :find => dialogs.open(:finder)
    :undo => state.undo_change()
    :redo => state.redo_change()
  }
}

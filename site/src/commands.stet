// The keyboard's shortcuts. The keys of the grid and of a piece are in views/keys.stet.
import widgets/shortcuts { Command }
import ./stage
import ./suggesting
import ./workbench { Hand }

pub type Action = use_tool(Hand) | undo | redo | rotate | accept | let_go | print | help

pub const all: List<Command<Action>> = [
  Command { id: :use_tool(:brush(:ink)), label: "Ink", keys: "i" },
  Command { id: :use_tool(:brush(:erase)), label: "Erase", keys: "e" },
  Command { id: :use_tool(:brush(:protect)), label: "Protect", keys: "p" },
  Command { id: :use_tool(:brush(:stretch)), label: "Stretch", keys: "s" },
  Command { id: :use_tool(:arrange), label: "Arrange", keys: "v" },
  Command { id: :use_tool(:pan), label: "Pan", keys: "m" },
  Command { id: :rotate, label: "Rotate", keys: "r" },
  Command { id: :accept, label: "Accept the suggestions", keys: "a" },
  Command { id: :let_go, label: "Let go of a drag or a piece", keys: "escape" },
  Command { id: :undo, label: "Undo", keys: "mod+z" },
  Command { id: :redo, label: "Redo", keys: "mod+shift+z" },
  Command { id: :print, label: "Print the chart", keys: "mod+p" },
  Command { id: :help, label: "Help", keys: "?" },
]

var listener = shortcuts.Listener()

pub var is_help_open = false

pub fn show_help(is_wanted: Bool) { @is_help_open = is_wanted }

pub fn press(event: KeyEvent) {
  command = @listener.press(event, all) else return

  // A held key would make steps that nobody meant, and push older ones out of the history.
  if event.repeat and command != :undo and command != :redo { return }

  // These work on the grid and its suggestions, which the other tabs don't show.
  if stage.current != :draw and command is :use_tool(_) | :rotate | :accept { return }
  match command {
    :use_tool(hand) => workbench.choose_tool(hand)
    :undo => workbench.undo()
    :redo => workbench.redo()
    :rotate => workbench.rotate()
    :accept => if suggesting.are_on_grid { suggesting.accept() }
    :let_go => workbench.let_go()
    :print => print_chart()
    :help => @is_help_open = true
  }
}

action print_chart() {
  skip if running

  stage.open(:chart)
  await next_draw()
  Window.print()
}

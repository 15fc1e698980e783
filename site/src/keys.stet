// The page's keyboard shortcuts.
import widgets/shortcuts { Command }

pub type Shortcut = play | undo | redo | shrink_stage

pub const commands: List<Command<Shortcut>> = [
  Command { id: :play, label: "Play or pause", keys: "k" },
  Command { id: :undo, label: "Undo", keys: "mod+z" },
  Command { id: :redo, label: "Redo", keys: "mod+shift+z" },
  Command { id: :shrink_stage, label: "Show the controls", keys: "escape" },
]

// This is for a control that keeps some keys from the page, and so has to answer them itself.
pub fn shortcut_of(event: KeyEvent) -> Shortcut? {
  pressed = try shortcuts.keys_of(event)
  commands.first_where(command => command.keys == pressed)?.id
}

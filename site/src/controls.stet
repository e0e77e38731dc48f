// The buttons around the board, and their keys.
import icons { Icon }
import widgets/shortcuts { Command }
import ./game
import ./strokes { Tool }

pub type Action = open | undo | redo

pub const commands: List<Command<Action>> = [
  Command { id: Action.open, label: "Fan it open, or fold it shut", keys: "o" },
  Command { id: Action.undo, label: "Undo", keys: "mod+z" },
  Command { id: Action.redo, label: "Redo", keys: "mod+shift+z" },
]

var listener = shortcuts.Listener()

pub fn press_shortcut(key: KeyEvent) {
  chosen = @listener.press(key, commands) else return
  match chosen {
    :open => game.toggle_open()
    :undo => game.step_back()
    :redo => game.step_forward()
  }
}

pub view Toolbar() {
  <div class="toolbar">
    <div class="segmented" role="group" aria-label="What a press marks">
      for tool in Tool.all {
        <button aria-pressed={game.tool == tool} on.click={game.choose_tool(tool)}>
          <Icon name={if tool == :glue { icons.droplet } else { icons.x }}/>
          {tool.label}
        </button>
      }
    </div>
    <IconButton label="Undo" disabled={not game.can_undo} on.click={game.step_back()}>
      <Icon name={icons.undo_2}/>
    </IconButton>
    <IconButton label="Redo" disabled={not game.can_redo} on.click={game.step_forward()}>
      <Icon name={icons.redo_2}/>
    </IconButton>
    <IconButton label="Clear the marks" disabled={not game.has_marks} on.click={game.clear()}>
      <Icon name={icons.eraser}/>
    </IconButton>
  </div>
}

pub view Actions() {
  <div class="actions">
    <button class="primary" on.click={game.toggle_open()}>
      if game.is_open { "Fold it shut" } else { "Fan it open" }
    </button>
  </div>
}

view IconButton(label: Str, children: view(), ...button) {
  <button class="ghost icon" aria-label={label} data-tip={label} ...>children()</button>
}

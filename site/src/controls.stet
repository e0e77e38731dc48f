// The buttons around the board, and their keys.
import browser
import icons { Icon }
import router
import widgets/dialog
import widgets/shortcuts { Command }
import widgets/toasts
import ./animation
import ./edits
import ./game
import ./navigation
import ./repeats
import ./strokes { Tool }
import ./stroking

// Only an action that `repeats` goes on while its key is held. A held H would solve the puzzle.
pub table Action | repeats: Bool {
  open           | false
  spin           | true
  hint           | false
  undo           | true
  redo           | true
}

pub const commands: List<Command<Action>> = [
  Command { id: Action.open, label: "Fan it open, or fold it shut", keys: "o" },
  Command { id: Action.spin, label: "Spin it while it's open", keys: "s" },
  Command { id: Action.hint, label: "Show a hint, or carry it out", keys: "h" },
  Command { id: Action.undo, label: "Undo", keys: "mod+z" },
  Command { id: Action.redo, label: "Redo", keys: "mod+shift+z" },
]

var listener = shortcuts.Listener()

pub fn press_shortcut(key: KeyEvent) {
  chosen = @listener.press(key, commands) else return
  if key.repeat and not chosen.repeats { return }
  match chosen {
    :open => game.toggle_open()
    :spin => animation.nudge()
    :hint => edits.ask_for_hint()
    :undo => edits.undo()
    :redo => edits.redo()
  }
}

action clear_marks() {
  skip if running

  seen = game.draft
  if game.has_unfinished_marks() {
    is_sure =
      await dialog.confirm("Clear your marks?", accept: "Clear them", decline: "Keep working")
    if not is_sure { return }
  }

  edits.clear(seen)
}

action copy_link() {
  skip if running

  if await Clipboard.write("{window.origin}{router.url}") {
    toasts.show("Link copied.", kind: :success)
  } else {
    toasts.show("The link couldn't be copied. Copy it from the address bar.", kind: :error)
  }
}

fn move_on() {
  repeats.guard_latest()
  if game.next_ornament is some(next) { navigation.choose(next) } else { navigation.next_puzzle() }
}

pub view Toolbar() {
  <div class="toolbar">
    <div class="segmented" role="group" aria-label="What a press marks">
      for tool in Tool.all {
        <button aria-pressed={stroking.tool == tool} on.click={stroking.choose_tool(tool)}>
          <Icon name={if tool == :glue { icons.droplet } else { icons.x }}/>
          {tool.label}
        </button>
      }
    </div>
    <IconButton label="Undo" disabled={not edits.can_undo} on.click={edits.undo()}>
      <Icon name={icons.undo_2}/>
    </IconButton>
    <IconButton label="Redo" disabled={not edits.can_redo} on.click={edits.redo()}>
      <Icon name={icons.redo_2}/>
    </IconButton>
    <IconButton label="Clear the marks" disabled={not game.has_marks} on.click={clear_marks()}>
      <Icon name={icons.eraser}/>
    </IconButton>
    <IconButton label="New puzzle" on.click={navigation.next_puzzle()}>
      <Icon name={icons.shuffle}/>
    </IconButton>
  </div>
}

pub view CopyLink() {
  <IconButton label="Copy link" on.click={copy_link()}><Icon name={icons.link}/></IconButton>
}

pub view Actions() {
  <div class="actions">
    if not game.is_finished {
      <button on.click={edits.ask_for_hint()}>
        <Icon name={icons.lightbulb}/>
        match game.hint {
          some(:step(_, _)) => "Mark it"
          some(:mistake(_)) => "Remove it"
          some(:all_found) | none => "Hint"
        }
      </button>
    }
    <button class.primary={not game.is_finished} on.click={game.toggle_open()}>
      if game.is_open { "Fold it shut" } else { "Fan it open" }
    </button>
    if game.is_finished {
      <button class="primary" on.click={move_on()}>
        if game.next_ornament is some(next) { "Next: {next.title}" } else { "Make another" }
      </button>
    }
  </div>
}

view IconButton(label: Str, children: view(), ...button) {
  <button class="ghost icon" aria-label={label} data-tip={label} ...>children()</button>
}

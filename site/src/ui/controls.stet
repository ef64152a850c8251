// The buttons and their keys.
import browser
import icons { Icon }
import widgets/shortcuts
import ../world { Lens, Settings }
import ./dialogs
import ./game

pub table Command | label: Str                | keys: Str {
  load            | "Show the load"           | "l"
  water           | "Show the water"          | "w"
  pause           | "Pause"                   | "p"
  hurry           | "Hurry"                   | "f"
  garden          | "Let the gardener choose" | "g"
  prune           | "Prune"                   | "c"
  put_back        | "Put back"                | "u"
  replant         | "Plant again"             | "n"
  help            | "How to play"             | "?"
}

pub live commands = Command.all.map(id => shortcuts.Command { id, label: id.label, keys: id.keys })
var listener = shortcuts.Listener()

// This captures, since a tooltip keeps Escape to itself. In a dialog, Escape only closes that.
task hear_escape {
  window.on_keydown(
    event => if event.key == "Escape" and not event.repeat and not dialogs.is_any_open {
      game.set_pruning(false)
    },
    capture: true,
  )
}

pub fn press(event: KeyEvent) {
  if event.repeat { return }
  if @listener.press(event, @commands) is some(command) { run(command) }
}

// Enter drops a root or cuts wherever the focus is, so each box that holds buttons has to call
// this. The box itself gets the focus when one of its buttons goes away.
pub fn keep_for_button(event: KeyEvent) {
  if not event.target_is_self { event.stop_propagation() }
}

fn run(command: Command) {
  settings = game.settings
  match command {
    :load => toggle_lens(:load)
    :water => toggle_lens(:water)
    :pause => game.choose(Settings { ..settings, is_paused: not settings.is_paused })
    :hurry => game.choose(Settings { ..settings, is_hurried: not settings.is_hurried })
    :garden => game.choose(Settings { ..settings, has_gardener: not settings.has_gardener })
    :prune => game.set_pruning(not game.is_pruning)
    :put_back => game.put_back()
    :replant => dialogs.ask_to_replant()
    :help => dialogs.show_help()
  }
}

fn toggle_lens(lens: Lens) {
  game.choose(Settings {
    ..game.settings,
    lens: if game.settings.lens == lens { none } else { lens },
  })
}

pub view Controls() {
  <div
    class="panel controls"
    role="group"
    aria-label="Controls"
    on.keydown.enter={keep_for_button(event)}
  >
    <Control command={:load} icon={icons.weight} is_on={game.settings.lens == :load}/>
    <Control command={:water} icon={icons.droplets} is_on={game.settings.lens == :water}/>
    <Control command={:pause} icon={icons.pause} is_on={game.settings.is_paused}/>
    <Control command={:hurry} icon={icons.fast_forward} is_on={game.settings.is_hurried}/>
    <Control command={:garden} icon={icons.shovel} is_on={game.settings.has_gardener}/>
    <Control command={:prune} icon={icons.scissors} is_on={game.is_pruning}/>
    <Control command={:put_back} icon={icons.undo_2} is_dimmed={not game.can_put_back}/>
    <Control command={:replant} icon={icons.sprout}/>
    <Control command={:help} icon={icons.info}/>
  </div>
}

// A button that was really disabled would lose the focus, and the keys couldn't reach its tooltip.
view Control(command: Command, icon: icons.Drawing, is_on: Bool? = none, is_dimmed: Bool = false) {
  <button
    class="ghost icon"
    aria-label={command.label}
    aria-pressed={is_on}
    aria-disabled={is_dimmed}
    data-tip={command.label}
    data-tip-keys={command.keys.upper_ascii()}
    on.click={run(command)}
  >
    <Icon name={icon}/>
  </button>
}

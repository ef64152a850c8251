// The buttons, their keys, and the page of help.
import browser
import icons { Icon }
import widgets/dialog
import widgets/shortcuts
import ../life/aging
import ../life/grove
import ../life/last_cut
import ../world { Lens, Settings }
import ./game
import ./shelf

table Command | label: Str                | keys: Str {
  load        | "Show the load"           | "l"
  water       | "Show the water"          | "w"
  pause       | "Pause"                   | "p"
  hurry       | "Hurry"                   | "f"
  garden      | "Let the gardener choose" | "g"
  prune       | "Prune"                   | "c"
  put_back    | "Put back"                | "u"
  replant     | "Plant again"             | "n"
  help        | "How to play"             | "?"
}

live commands = Command.all.map(id => shortcuts.Command { id, label: id.label, keys: id.keys })
var listener = shortcuts.Listener()
var shows_help = false

pub live has_open_dialog = @shows_help or replant.running or game.is_asking or shelf.is_out_of_date

// A question about this page's grove mustn't be answered for the one that it brings back.
task close_dialogs {
  run while shelf.is_out_of_date

  @shows_help = false
  replant.stop()
  game.cut.stop()
}

// This captures, since a tooltip keeps Escape to itself. In a dialog, Escape only closes that.
task hear_escape {
  window.on_keydown(
    event => if event.key == "Escape" and not event.repeat and not @has_open_dialog {
      game.set_pruning(false)
    },
    capture: true,
  )
}

pub fn press(event: KeyEvent) {
  if event.repeat { return }
  if @listener.press(event, @commands) is some(command) { run(command) }
}

// Enter drops a root or cuts wherever the focus is, so each box that holds buttons has to call
// this. The box itself gets the focus when one of its buttons goes away.
pub fn keep_for_button(event: KeyEvent) {
  if not event.target_is_self { event.stop_propagation() }
}

fn run(command: Command) {
  settings = game.settings
  match command {
    :load => toggle_lens(:load)
    :water => toggle_lens(:water)
    :pause => game.choose(Settings { ..settings, is_paused: not settings.is_paused })
    :hurry => game.choose(Settings { ..settings, is_hurried: not settings.is_hurried })
    :garden => game.choose(Settings { ..settings, has_gardener: not settings.has_gardener })
    :prune => game.set_pruning(not game.is_pruning)
    :put_back => game.put_back()
    :replant => replant()
    :help => @shows_help = true
  }
}

fn toggle_lens(lens: Lens) {
  game.choose(Settings {
    ..game.settings,
    lens: if game.settings.lens == lens { none } else { lens },
  })
}

action replant() {
  skip if running

  if await dialog.confirm(
    "Plant a new seedling?",
    detail: "This grove will be gone.",
    accept: "Plant",
  ) {
    game.plant(Random.below(1_000_000))
  }
}

pub view Controls() {
  <div
    class="panel controls"
    role="group"
    aria-label="Controls"
    on.keydown.enter={keep_for_button(event)}
  >
    <Control command={:load} icon={icons.weight} is_on={game.settings.lens == :load}/>
    <Control command={:water} icon={icons.droplets} is_on={game.settings.lens == :water}/>
    <Control command={:pause} icon={icons.pause} is_on={game.settings.is_paused}/>
    <Control command={:hurry} icon={icons.fast_forward} is_on={game.settings.is_hurried}/>
    <Control command={:garden} icon={icons.shovel} is_on={game.settings.has_gardener}/>
    <Control command={:prune} icon={icons.scissors} is_on={game.is_pruning}/>
    <Control command={:put_back} icon={icons.undo_2} is_dimmed={not game.can_put_back}/>
    <Control command={:replant} icon={icons.sprout}/>
    <Control command={:help} icon={icons.info}/>
  </div>
  <dialog.ConfirmDialog/>
  if @shows_help { <Help/> }
  if shelf.is_out_of_date { <OutOfDate/> }
}

// A button that was really disabled would lose the focus, and the keys couldn't reach its tooltip.
view Control(command: Command, icon: icons.Drawing, is_on: Bool? = none, is_dimmed: Bool = false) {
  <button
    class="ghost icon"
    aria-label={command.label}
    aria-pressed={is_on}
    aria-disabled={is_dimmed}
    data-tip={command.label}
    data-tip-keys={command.keys.upper_ascii()}
    on.click={run(command)}
  >
    <Icon name={icon}/>
  </button>
}

view OutOfDate() {
  fn carry_on() {
    game.open_grove()
    Window.focus("stage")
  }

  <dialog.AlertDialog aria-labelledby="elsewhere" on.close={carry_on()}>
    <div class="stack">
      <p id="elsewhere">"Your grove has been opened somewhere else."</p>
      <button class="primary" on.click={carry_on()}>"Carry on here"</button>
    </div>
  </dialog.AlertDialog>
}

view Help() {
  <dialog.Dialog aria-label="How a banyan walks" on.close={@shows_help = false}>
    <div class="stack">
      // Otherwise the button takes the focus, and a short window opens at the end.
      <h2 tabindex="-1" autofocus>"How a banyan walks"</h2>
      <p>
        "A limb grows until its trunk can bear no more, and its tip then glows. Click or tap under it to drop a root. If that finds soil, it becomes a pillar, and the limb walks on."
      </p>
      <p>
        "To cross a pond or a roof, root right at its edge. A pillar grows stout while a limb strains it."
      </p>
      <p>
        "The first trunk dies in year {aging.death_year}. Limbs that it leaves dry die in year {grove.thirst_year}, so a root has to land before then. Only what stands on its own pillars will live on."
      </p>
      <p>
        "With Prune on, a click or Enter cuts a limb, a root or a pillar, and all that no trunk can then bear falls. What would go is marked in violet first. With a finger, tap once to choose and again to cut. Wood that's cut off on its own pillars lives on, and limbs regrow into the open sky. Escape stops pruning."
      </p>
      <p>
        "Put back returns what your last cut took, and whatever has grown since then stays. It works once, within {last_cut.years_to_put_back} years of the cut, and not after a reload. If the first trunk has fallen meanwhile, only what pillars can bear returns."
      </p>
      <p>
        "Drag, scroll or press ← and → to travel. Pinch, or press + and −, to zoom. Enter drops a root in the middle of the window, and ↑ and ↓ choose its limb, or what to cut."
      </p>
      <shortcuts.Sheet commands={@commands}/>
      <button class="primary" on.click={@shows_help = false}>"Back to the tree"</button>
    </div>
  </dialog.Dialog>
}

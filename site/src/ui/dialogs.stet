// What can open over the grove: a question, the help, or the message of an out-of-date page.
import widgets/dialog
import widgets/shortcuts
import ../life/aging
import ../life/grove
import ../life/last_cut
import ./controls
import ./game
import ./shelf

var shows_help = false

pub live is_any_open =
  @shows_help or ask_to_replant.running or game.is_asking or shelf.is_out_of_date

// A question about this page's grove mustn't be answered for the one that it brings back.
task close_dialogs {
  run while shelf.is_out_of_date

  @shows_help = false
  ask_to_replant.stop()
  game.cut.stop()
}

pub fn show_help() { @shows_help = true }

pub action ask_to_replant() {
  skip if running

  if await dialog.confirm(
    "Plant a new seedling?",
    detail: "This grove will be gone.",
    accept: "Plant",
  ) {
    game.plant(Random.below(1_000_000))
  }
}

pub view Dialogs() {
  <dialog.ConfirmDialog/>
  if @shows_help { <Help/> }
  if shelf.is_out_of_date { <OutOfDate/> }
}

view OutOfDate() {
  fn carry_on() {
    game.open_grove()
    Window.focus("stage")
  }

  <dialog.AlertDialog aria-labelledby="elsewhere" on.close={carry_on()}>
    <div class="stack">
      <p id="elsewhere">"Your grove has been opened somewhere else."</p>
      <button class="primary" on.click={carry_on()}>"Carry on here"</button>
    </div>
  </dialog.AlertDialog>
}

view Help() {
  <dialog.Dialog aria-label="How a banyan walks" on.close={@shows_help = false}>
    <div class="stack">
      // Otherwise the button takes the focus, and a short window opens at the end.
      <h2 tabindex="-1" autofocus>"How a banyan walks"</h2>
      <p>
        "A limb grows until its trunk can bear no more, and its tip then glows. Click or tap under it to drop a root. If that finds soil, it becomes a pillar, and the limb walks on."
      </p>
      <p>
        "To cross a pond or a roof, root right at its edge. A pillar grows stout while a limb strains it."
      </p>
      <p>
        "The first trunk dies in year {aging.death_year}. Limbs that it leaves dry die in year {grove.thirst_year}, so a root has to land before then. Only what stands on its own pillars will live on."
      </p>
      <p>
        "With Prune on, a click or Enter cuts a limb, a root or a pillar, and all that no trunk can then bear falls. What would go is marked in violet first. With a finger, tap once to choose and again to cut. Wood that's cut off on its own pillars lives on, and limbs regrow into the open sky. Escape stops pruning."
      </p>
      <p>
        "Put back returns what your last cut took, and whatever has grown since then stays. It works once, within {last_cut.years_to_put_back} years of the cut, and not after a reload. If the first trunk has fallen meanwhile, only what pillars can bear returns."
      </p>
      <p>
        "Drag, scroll or press ← and → to travel. Pinch, or press + and −, to zoom. Enter drops a root in the middle of the window, and ↑ and ↓ choose its limb, or what to cut."
      </p>
      <shortcuts.Sheet commands={controls.commands}/>
      <button class="primary" on.click={@shows_help = false}>"Back to the tree"</button>
    </div>
  </dialog.Dialog>
}

// The page: the world fills the window, and a few panels lie over it.
import widgets/toasts
import widgets/tooltips
import ./ui/controls { Controls }
import ./ui/dialogs { Dialogs }
import ./ui/game
import ./ui/overview { Overview }
import ./ui/readout { Readout }
import ./ui/shelf
import ./ui/stage { Stage }

// No click, key or timer can get round the check that `keep` makes.
claim never uses Storage.set except [shelf.keep]

view Page() {
  <main
    class="dark"
    class.out-of-date={shelf.is_out_of_date}
    on.keydown={
      stage.steer(event)
      controls.press(event)
    }
    on.keydown.enter={if not event.repeat { stage.press_enter(event) }}
  >
    <Stage/>
    <header>
      <div class="panel title">
        <h1>"Banyan Walks Outward"</h1>
        <Readout/>
      </div>
      <Controls/>
      <Dialogs/>
    </header>
    <footer>
      <p class="panel hint">
        if stage.has_gpu == false { "This page needs WebGPU." } else { {game.hint} }
      </p>
      <Overview/>
    </footer>
    <toasts.ToastList on.keydown.enter={controls.keep_for_button(event)}/>
    <tooltips.Tooltips/>
  </main>
}

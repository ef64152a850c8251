// The canvas: it finds a GPU, asks for a frame whenever the screen is ready, and hears the pointer.
import browser
import gpu
import extra/gestures
import ./game

var screen: HTMLCanvasElement? = none
pub var has_gpu: Bool? = none
var pointers = gestures.Pointers()

// A browser may take its GPU away, as after a long sleep, and then have none for a while.
task find_gpu {
  loop {
    @has_gpu = await gpu.start()
    if @has_gpu == true {
      await gpu.lost()
      @has_gpu = none
    }

    await sleep(2s)
  }
}

task play {
  run while @has_gpu == true and @screen is some(canvas)

  var last_frame = await Window.next_frame()
  loop {
    now = await Window.next_frame()

    // A hidden tab gets no frames, so the gap is limited.
    game.show_frame(canvas, min(now - last_frame, 250.0) / 1000.0)
    last_frame = now
  }
}

// The land only runs sideways, so an ordinary wheel scrolls it that way too.
fn turn_wheel(event: PointerEvent) {
  event.prevent_default()
  motion = gestures.wheel(event)
  game.pan(gestures.Motion { ..motion, dx: motion.dx + motion.dy }, event.width)
}

fn steer(event: KeyEvent) {
  motion = gestures.key(event, 1000.0, 1000.0) else return
  event.prevent_default()
  game.pan(motion, 1000.0)
}

pub view Stage() {
  <canvas
    role="img"
    aria-label="A banyan in a meadow, with ponds, paths and a tea stall"
    tabindex="0"
    on.mount={@screen = element}
    on.pointerdown={if event.button == 0 { @pointers.press(event) }}
    on.pointermove={if @pointers.move(event) is some(motion) { game.pan(motion, event.width) }}
    on.pointerup={@pointers.lift(event)}
    on.pointercancel={@pointers.cancel(event)}
    on.wheel={turn_wheel(event)}
    on.keydown={steer(event)}
    autofocus
  ></canvas>
}

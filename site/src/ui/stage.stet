// The canvas: it finds a GPU, asks for a frame whenever the screen is ready, and hears the pointer.
import browser
import gpu
import shading { Vec2, vec2 }
import extra/gestures
import ./dialogs
import ./game

var screen: HTMLCanvasElement? = none
pub var has_gpu: Bool? = none
var pointers = gestures.Pointers()

// A browser may take its GPU away, as after a long sleep, and then have none for a while.
task find_gpu {
  loop {
    @has_gpu = await gpu.start()
    if @has_gpu == true {
      await gpu.lost()
      @has_gpu = none
    }

    await sleep(2s)
  }
}

task play {
  run while @has_gpu == true and @screen is some(canvas)

  var last_frame = await Window.next_frame()
  loop {
    now = await Window.next_frame()

    // A hidden tab gets no frames, so the gap is limited. Reading takes no time at all.
    gap = if dialogs.is_any_open { 0.0 } else { min(now - last_frame, 250.0) }
    game.show_frame(canvas, gap / 1000.0, (now - last_frame) / 1000.0)
    last_frame = now
  }
}

fn turn_wheel(event: PointerEvent) {
  event.prevent_default()
  game.pan(wheel_motion(event), event.width)
}

// The land only runs sideways, so an ordinary wheel scrolls it that way too.
fn wheel_motion(event: PointerEvent) -> gestures.Motion {
  motion = gestures.wheel(event)
  gestures.Motion { ..motion, dx: motion.dx + motion.dy }
}

fn place_of(event: PointerEvent) -> Vec2 {
  vec2(F32(event.x / event.width), F32(event.y / event.height))
}

// A finger slips a little as it taps, which mustn't unchoose the cut that its last tap chose.
fn aim_with(event: PointerEvent) {
  if not (event.touch and game.is_pruning) { game.point(place_of(event)) }
}

fn move_pointer(event: PointerEvent) {
  motion = @pointers.move(event) else return aim_with(event)
  game.point(none)
  game.pan(motion, event.width)
}

// A press that began before a dialog opened still ends here.
fn lift_pointer(event: PointerEvent) {
  if @pointers.lift(event) and not dialogs.is_any_open {
    if game.is_pruning {
      game.prune_at(place_of(event), event.touch, event.time_stamp)
    } else {
      aim_with(event)
      game.drop_root()
    }
  }

  if event.touch { game.point(none) }
}

pub fn steer(event: KeyEvent) {
  // No button uses the arrows, so they steer wherever the focus is.
  motion = gestures.key(KeyEvent { ..event, target_is_self: true }, 1000.0, 1000.0) else return
  event.prevent_default()
  Window.focus("stage")
  game.aim_by_keys(match event.key {
    "ArrowUp" => :up
    "ArrowDown" => :down
    else => :stay
  })

  // A full step could jump right over a narrow strip of soil.
  game.pan(gestures.Motion { ..motion, dx: motion.dx / 4.0 }, 1000.0)
}

pub fn press_enter(event: KeyEvent) {
  // Otherwise this same press would answer the dialog that it may bring up.
  event.prevent_default()
  if game.is_pruning { return game.prune_by_key(event.time_stamp) }
  game.aim_by_keys(:stay)
  game.drop_root()
}

pub view Stage() {
  <canvas
    id="stage"
    role="img"
    aria-label="A banyan in a meadow, with ponds, paths and a tea stall"
    tabindex="0"
    on.mount={@screen = element}
    on.pointerdown={if event.button == 0 { @pointers.press(event) }}
    on.pointermove={move_pointer(event)}
    on.pointerup={lift_pointer(event)}
    // A tap is followed by a click, which would land on a dialog that the tap had brought up.
    on.touchend={if dialogs.is_any_open { event.prevent_default() }}
    on.pointerleave={game.point(none)}
    on.pointercancel={@pointers.cancel(event)}
    on.wheel={turn_wheel(event)}
    autofocus
  ></canvas>
}

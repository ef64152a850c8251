// The page's state, and all that a person can do to it.
import browser
import graphics
import shading { Vec2 }
import extra/gestures { Motion }
import widgets/dialog
import widgets/toasts
import ../draw/debris { Debris }
import ../draw/scene
import ../report
import ../world as worlds { Climb, Pointer, Settings, World }
import ./shelf

// A cut that would bring down more than this percent of the tree is asked about first.
const most_unasked = 25

// For this many milliseconds after a cut, a press only chooses, so a double click is one cut.
const pause_after_cut = 500.0

var world = World(1)
var falling: List<Debris> = []

// On the clock that stamps events, so a press that a busy page hears late still counts as early.
var may_cut_from = 0.0

// This is also how a page that's left alone finds out that it's out of date.
task keep_grove {
  open_grove()
  loop {
    await sleep(1s)
    shelf.keep(@world)
  }
}

// Brings back what's kept, or else plants the first seedling.
pub fn open_grove() { start(shelf.bring_back() else World(1)) }

pub fn plant(seed: Size) { start(World(seed)) }

fn start(take world: World) {
  @world = world
  @falling = []
  shelf.keep(@world)
}

pub live settings = @world.settings
pub live is_pruning = @world.is_pruning
pub live can_put_back = @world.can_put_back()
pub live is_asking = @world.is_asking()
pub live figures = report.figures(@world.grove)
pub live hint = report.hint(@world)
pub live profile = report.profile(@world.grove)

// The window's western edge and its width, in centimeters.
pub live window_span =
  (F64(@world.camera.view().top_left.x * 100), F64(@world.camera.view().size.x * 100))

// The world lives for `seconds`, but cut wood falls for all the time that has `elapsed`.
pub fn show_frame(canvas: HTMLCanvasElement, seconds: F64, elapsed: F64) {
  graphics.resize_to_display(canvas, most_pixels: 3_000_000)
  @world.camera.resize(F32(max(canvas.width, 1)) / F32(max(canvas.height, 1)))
  news = @world.advance(seconds).filter_map(event => report.news(event, @world.grove))
  for text in news { toasts.show(text, duration: 7s) }

  // Otherwise a reload could go back to just before the news, and tell it again.
  if not news.is_empty() { shelf.keep(@world) }
  debris.advance(edit @falling, F32(elapsed))
  scene.draw(canvas, @world, @falling)
}

// `width` is the window's, in the same pixels as the motion.
pub fn pan(motion: Motion, width: F64) {
  @world.camera.drag(F32((motion.x - motion.dx) / width), F32(motion.x / width), F32(motion.scale))
}

pub fn glide_to(x: F32) { @world.camera.glide_to(x) }

// `at` runs from (0, 0) to (1, 1) across the window. A cut that's held stays chosen when the
// pointer goes, as a finger does after each tap, and a mouse does behind a dialog.
pub fn point(at: Vec2?) {
  if at is none and @world.pointer is some(:held(_)) { return }
  @world.pointer = at.map(uv => Pointer.at(uv))
}

pub fn aim_by_keys(climb: Climb) { @world.aim_by_keys(climb) }

pub fn drop_root() {
  // A finger doesn't hover, so it would never see the hint that says why nothing happened.
  if @figures.roots_ready == 0 and @world.aim() is not none { toasts.show(@hint, duration: 3s) }
  @world.drop_root()
  shelf.keep(@world)
}

pub fn set_pruning(is_on: Bool) { @world.set_pruning(is_on) }

pub fn prune_at(at: Vec2, is_finger: Bool, pressed_at: F64) {
  if @world.press_at(at, is_finger) { cut(pressed_at) }
}

// Enter cuts whatever is marked, however it was chosen, and otherwise only chooses.
pub fn prune_by_key(pressed_at: F64) {
  if @world.choice() is none { @world.aim_by_keys(:stay) } else { cut(pressed_at) }
}

pub action cut(pressed_at: F64) {
  skip if running

  if pressed_at < @may_cut_from { return }
  plan = @world.plan() else return
  if plan.percent > most_unasked {
    @world.ask_about(plan)
    if not await dialog.confirm(
      "Make this cut?",
      detail: report.cost_of(plan),
      accept: "Cut",
      is_destructive: true,
    ) {
      return @world.decline()
    }
  }

  @may_cut_from = window.performance.now() + pause_after_cut
  @falling.push(Debris(@world, plan))
  if @world.cut() is some(event) and report.news(event, @world.grove) is some(text) {
    toasts.show(text, duration: 7s)
  }

  shelf.keep(@world)
}

pub fn put_back() {
  portion = @world.put_back() else return
  toasts.show(report.news_of_putting_back(portion), duration: 7s)
  if portion == :nothing { return }

  // Each cut's wood falls for the same time, so if any is still falling, the last is this cut's.
  _ = @falling.pop()
  shelf.keep(@world)
}

pub fn choose(chosen: Settings) {
  @world.settings = chosen
  shelf.keep(@world)
}

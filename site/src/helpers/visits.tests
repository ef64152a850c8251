// A tab that has a GPU, with a twin of the page's world that says where in the window to look.
// Places are in meters east of the seedling, and above the line that the trunks stand on.
import shading { vec2 }
import test_tabs { BrowserTab, TestColor, css, open_blank_tab, wait }
import ../keepsake
import ../rules/wood { Point }
import ../world { World }
import ./groves { pillar_top, standing }
import ./worlds { world_with_pillar }

// The pillar of groves.tests. Pointing just above it chooses its top joint instead.
pub const pillar_x = F32(pillar_top.x) / 100
pub const pillar_height = F32(pillar_top.height) / 100
pub const pillar_middle = pillar_height / 2
pub const above_pillar = F32(pillar_top.height + 4) / 100

pub data Visit { tab: BrowserTab, twin: World, width: Int, height: Int }

pub fn Visit.new(
  width: Int = 640,
  height: Int = 400,
  has_touch: Bool = false,
  browser: Str = "tab",
  kept: Str? = none,
) -> Visit {
  tab = open_blank_tab(browser: browser)
  if has_touch { tab.add_touch_screen() }
  tab.add_gpu()
  tab.resize(width, height)
  tab.set_frame_rate(4)
  tab.set_gpu_drawing(false)
  if kept is some(text) { tab.store(:local, "banyan.grove", Text(text)) }
  tab.visit("/")

  // From here on, the test always acts just after a frame.
  wait(10ms)
  twin = if kept is some(text) {
    keepsake.world_from(text) else panic("it was refused")
  } else {
    World(1)
  }

  var visit = Visit { tab, twin, width, height }
  visit.twin.camera.resize(F32(width) / F32(height))
  visit.next_frame()
  visit
}

// Paused at the start of a year, with the pillar, and with Prune on. The grove is brought back,
// since growing it in the page would take a minute.
pub fn pruning_visit(
  year: Int,
  width: Int = 640,
  height: Int = 400,
  has_touch: Bool = false,
) -> Visit {
  var world = world_with_pillar(year)
  world.advance(60)

  // A camera that nobody had zoomed would step closer after a cut.
  world.camera.drag(0.5, 0.5, 1.01)
  kept = keepsake.text_of(world)
  var visit = Visit(width: width, height: height, has_touch: has_touch, kept: kept)
  visit.toggle_pruning()
  visit
}

pub fn Visit.next_frame(edit self) {
  wait(250ms)
  @twin.advance(0.25)
}

pub fn Visit.pass(edit self, seconds: Int) {
  wait(1s * seconds)
  for _ in 0..seconds * 4 { @twin.advance(0.25) }
}

// The GPU is drawn in software, so a test only draws the frames that it looks at.
pub fn Visit.look(edit self) {
  @tab.set_gpu_drawing(true)
  @next_frame()
  @tab.set_gpu_drawing(false)
}

pub fn Visit.pixel_of(self, x: F32, up: F32) -> (F64, F64) {
  view = @twin.camera.view()
  (
    F64((x - view.top_left.x) / view.size.x) * F64(@width),
    F64((-up - view.top_left.y) / view.size.y) * F64(@height),
  )
}

pub fn Visit.color_at(self, x: F32, up: F32) -> TestColor {
  (column, row) = @pixel_of(x, up)
  @tab.color_at(css("canvas"), column, row)
}

pub fn Visit.color_of(self, joint: Point) -> TestColor {
  @color_at(F32(joint.x) / 100, F32(joint.height) / 100)
}

// The colors at even steps along a level line, for things that are thin or have gaps.
pub fn Visit.colors_along(self, west: F32, east: F32, up: F32) -> List<TestColor> {
  List.filled_by(20, k => @color_at(west + (east - west) * F32(k) / 19, up))
}

pub fn Visit.figure(self, name: Str) -> Text {
  position = @tab.texts(css(".readout dt")).find_where(label => label == name)
    else panic("there's no such figure")
  @tab.texts(css(".readout dd"))[position]
}

// All the figures but the year.
pub fn Visit.figures(self) -> List<Text> { @tab.texts(css(".readout dd"))[1..] }

pub fn Visit.hint(self) -> Text { @tab.texts(css(".hint"))[0] }

pub fn kept_in(tab: BrowserTab) -> World {
  text = tab.stored(:local, "banyan.grove") else panic("nothing is kept")
  keepsake.world_from(text) else panic("what's kept can't be read")
}

// How many joints stand in the grove that's kept.
pub fn Visit.joint_count(self) -> Int { standing(kept_in(@tab).grove).size }

// The window's western edge and its width, in centimeters, as the map shows them.
pub fn Visit.span(self) -> (Int, Int) {
  (@map_figure(".window", "x"), @map_figure(".window", "width"))
}

fn Visit.map_figure(self, selector: Str, name: Str) -> Int {
  figure = @tab.attribute(css(selector), name)?.to_float() else panic("the map has no such figure")
  figure.round().to_int_clamped()
}

// Where the map shows trunks, in centimeters.
pub fn Visit.trunks(self) -> List<Int> {
  List.filled_by(
    @tab.count(css(".trunk")),
    k => @map_figure(":nth-child({k + 1} of .trunk)", "x") + 14,
  )
}

pub fn Visit.point_at(self, x: F32, up: F32) {
  (column, row) = @pixel_of(x, up)
  @tab.point_at(css("canvas"), column, row)
}

pub fn Visit.click_at(edit self, x: F32, up: F32) {
  @point_at(x, up)
  @tab.pointer_down()
  @tab.pointer_up()
  @drop_in_twin(x, up)
}

pub fn Visit.tap_at(edit self, x: F32, up: F32) {
  (column, row) = @pixel_of(x, up)
  @tab.finger_down(css("canvas"), column, row)
  @tab.finger_up()
  @drop_in_twin(x, up)
}

pub fn Visit.point_at_pillar(self) { @point_at(pillar_x, pillar_middle) }

pub fn Visit.click_pillar(edit self) { @click_at(pillar_x, pillar_middle) }

pub fn Visit.tap_pillar(edit self) { @tap_at(pillar_x, pillar_middle) }

fn Visit.drop_in_twin(edit self, x: F32, up: F32) {
  (column, row) = @pixel_of(x, up)
  @twin.pointer = :at(vec2(F32(column) / F32(@width), F32(row) / F32(@height)))
  @twin.drop_root()
}

pub fn Visit.travel_to(edit self, x: F32) {
  @tab.point_at(css(".overview svg"), F64(x * 100), 0.0)
  @tab.pointer_down()
  @tab.pointer_up()
  @twin.camera.glide_to(x)
  @pass(3)
}

pub fn Visit.toggle_pause(edit self) {
  @tab.press("p")
  @twin.settings.is_paused = not @twin.settings.is_paused
}

// Pauses at the very start of a year.
pub fn Visit.pause_in(edit self, year: Int) {
  @pass((F64(year * 2) - @twin.seconds).floor().to_int_clamped())
  while @twin.grove.year() < year { @next_frame() }
  @toggle_pause()
}

// Lets a paused grove live on, and pauses it again.
pub fn Visit.live_until(edit self, year: Int) {
  @toggle_pause()
  @pause_in(year)
}

// The twin isn't cut, and drops no roots while the page is pruning.
pub fn Visit.toggle_pruning(edit self) {
  @tab.press("c")
  @twin.set_pruning(not @twin.is_pruning)
}

pub fn Visit.call_gardener(edit self) {
  @tab.press("g")
  @twin.settings.has_gardener = true
}

pub fn expect_all_to_fit(visit: Visit) {
  expect not visit.tab.overflows_horizontally(css(".panel"))
  boxes = visit.tab.bounding_boxes(css(".panel, .toast"))
  for k, box in boxes {
    expect 0.0 <= box.x and box.x + box.width <= F64(visit.width)
    expect 0.0 <= box.y and box.y + box.height <= F64(visit.height)
    for other in boxes[..k] { expect not box.overlaps(other) }
  }
}

pub fn is_green(color: TestColor) -> Bool { color.g > color.r + 8 and color.g > color.b + 20 }

pub fn is_blue(color: TestColor) -> Bool { color.b > color.r + 20 }

// By day, the sky runs from blue to nearly white.
pub fn is_sky(color: TestColor) -> Bool { color.b > 200 }

pub fn is_bark(color: TestColor) -> Bool { color.r > color.g > color.b - 8 and color.r < 170 }

pub fn is_pale(color: TestColor) -> Bool { color.r > 170 and color.r >= color.b > 150 }

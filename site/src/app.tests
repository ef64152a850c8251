import test_tabs { BrowserTab, TestColor, css, open_blank_tab, open_tab, wait }

with test_tabs

fn open_world() -> BrowserTab {
  tab = open_blank_tab()
  tab.add_gpu()
  tab.resize(640, 400)
  tab.set_frame_rate(4)
  tab.set_gpu_drawing(false)
  tab.visit("/")
  tab
}

// The GPU is drawn in software, so a test only draws the frames that it looks at.
fn look(tab: BrowserTab) {
  tab.set_gpu_drawing(true)
  wait(500ms)
  tab.set_gpu_drawing(false)
}

fn is_green(color: TestColor) -> Bool { color.g > color.r + 8 and color.g > color.b + 20 }

fn is_bark(color: TestColor) -> Bool { color.r > color.g > color.b - 8 and color.r < 170 }

test "a browser with no GPU is told so" {
  expect open_tab("/").is_visible("This page needs WebGPU.")
}

test "the first screen has sky above a meadow, with a pond to the west and a path to the east" {
  set_time_limit(2m)
  tab = open_world()
  look(tab)
  sky = tab.color_at(css("canvas"), 20.0, 60.0)
  expect sky.b > sky.r + 20
  expect is_green(tab.color_at(css("canvas"), 320.0, 360.0))
  pond = tab.color_at(css("canvas"), 50.0, 305.0)
  expect pond.b > pond.r + 20
  path = tab.color_at(css("canvas"), 445.0, 288.0)
  expect path.r > path.g + 20 > path.b + 40
}

test "the seedling grows into a tree, with a trunk, a canopy and a shadow" {
  set_time_limit(2m)
  tab = open_world()
  wait(50s)
  look(tab)
  expect is_bark(tab.color_at(css("canvas"), 277.0, 245.0))
  expect tab.color_at(css("canvas"), 230.0, 290.0).g
    < tab.color_at(css("canvas"), 620.0, 330.0).g - 20

  // The sky shows between some of the leaves.
  canopy = List.filled_by(10, k => tab.color_at(css("canvas"), 232.0 + F64(k) * 10.0, 80.0))
  expect canopy.count(is_green) >= 7
}

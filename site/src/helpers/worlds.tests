// Worlds that have the pillar of groves.tests, and ways to point and cut in one.
import shading { Vec2, vec2 }
import ../keepsake
import ../rules/cuts { Cut }
import ../world { World }
import ./groves { with_pillar }

pub fn world_with_pillar(year: Int, is_paused: Bool = true) -> World {
  var world = World.of(with_pillar(year))
  world.settings.is_paused = is_paused
  world
}

// That world, as the browser would keep it.
pub fn text_with_pillar(year: Int, is_paused: Bool = true) -> Text {
  keepsake.text_of(world_with_pillar(year, is_paused: is_paused))
}

// That world, paused and with Prune on.
pub fn pruning_world(year: Int) -> World {
  var world = world_with_pillar(year)
  world.set_pruning(true)
  world
}

// Where in the window a place is, which is given in centimeters.
pub fn uv_of(world: World, x: Int, height: Int) -> Vec2 {
  view = world.camera.view()
  (vec2(F32(x), F32(-height)) / 100 - view.top_left) / view.size
}

// Prune has to be on.
pub fn cut_in(edit world: World, cut: Cut) {
  world.pointer = :held(cut)
  _ = world.cut()
}

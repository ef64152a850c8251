// The part of the world that the window shows. Places in the picture are in meters, with y running
// down from the line that the trunks stand on.
import shading { Camera2d, Vec2, clamp, exp, mix, vec2 }
import ./rules/land

const closest: F32 = 9.0
const farthest: F32 = 75.0
const land_edge = F32(land.edge) / 100

// `x` is the middle of the view, and glides toward `goal`. `height` is how much of the world fits
// from top to bottom of a wide window.
pub type Camera {
  pub readonly x: F32 = 1.5,
  goal: F32 = 1.5,
  height: F32 = 14.0,
  aspect: F32 = 1.6,
  is_zoomed_by_hand: Bool = false,
}

pub fn Camera.new() -> Camera { Camera {} }

// All of a camera but the shape of its window.
pub data Viewpoint { x: F32, goal: F32, height: F32, is_zoomed_by_hand: Bool }

pub fn Camera.viewpoint(self) -> Viewpoint {
  Viewpoint { x: @x, goal: @goal, height: @height, is_zoomed_by_hand: @is_zoomed_by_hand }
}

// A glide can round to just past a limit, and no view is worth losing a grove for. So one that's
// out of bounds is brought within them.
pub fn Camera.at(kept: Viewpoint) -> Camera {
  if [kept.x, kept.goal, kept.height].any(figure => figure.is_nan()) { return Camera() }
  Camera {
    x: clamp(kept.x, -land_edge, land_edge),
    goal: clamp(kept.goal, -land_edge, land_edge),
    height: clamp(kept.height, closest, farthest),
    is_zoomed_by_hand: kept.is_zoomed_by_hand,
  }
}

// `aspect` is the window's width over its height.
pub fn Camera.resize(edit self, aspect: F32) { @aspect = aspect }

pub fn Camera.view(self) -> Camera2d {
  // A tall window stands further back, so that it still shows the tree's width.
  size = vec2(@aspect, 1) * @height * max(1, 0.85 / @aspect)
  foreground = min(size.y * 0.28, 1.7 + size.y * 0.18)
  Camera2d { top_left: vec2(@x - size.x / 2, foreground - size.y), size }
}

// `uv` runs from (0, 0) to (1, 1) across the window.
pub fn Camera.place_under(self, uv: Vec2) -> Vec2 { @view().top_left + uv * @view().size }

pub fn Camera.glide_to(edit self, x: F32) { @goal = clamp(x, -land_edge, land_edge) }

// Zooms by `scale`, and moves what was at `from` to `to`. Both run from 0 to 1 across the window.
pub fn Camera.drag(edit self, from: F32, to: F32, scale: F32) {
  held = @place_under(vec2(from, 0)).x
  @height = clamp(@height / max(scale, 0.01), closest, farthest)
  if scale != 1 { @is_zoomed_by_hand = true }
  @glide_to(held - (to - 0.5) * @view().size.x)
  @x = @goal
}

// Until someone zooms, the camera steps back as the tree spreads.
pub fn Camera.advance(edit self, seconds: F32, spread: F32) {
  @x = mix(@goal, @x, exp(seconds * -4))
  if @is_zoomed_by_hand { return }
  @height = mix(clamp(13 + spread * 0.36, 14, 21), @height, exp(seconds * -0.3))
}

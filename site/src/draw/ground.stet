// The ponds and paths, and the shade on them. Where one crosses the line that the trunks stand on,
// its edges are just where the land's rules put them.
import gpu
import graphics { RenderPass }
import shading { Quad, Rgb, Rgba, Vec2, abs, noise, rgb, saturate, sin, smoothstep, vec2 }
import ../rules/land { Ground }
import ./backdrop { meadow_edge }
import ./light { Light, rough }
import ./silhouette { Silhouette }

// In meters.
pub data Stretch { middle: F32, half_width: F32 }

pub const ponds = stretches(:pond)
pub const paths = stretches(:path)

fn stretches(ground: Ground) -> List<Stretch> {
  land.obstacles.filter(obstacle => obstacle.ground == ground).map(obstacle => Stretch {
    middle: F32(obstacle.middle()) / 100,
    half_width: F32(obstacle.east - obstacle.west) / 200,
  })
}

pub fn is_grass(at: Vec2) -> Bool {
  paths.all(path => abs(at.x - path.path_middle(at.y)) > path.path_half_width(at.y))
    and ponds.all(pond => pond.place_in_pond(at).length() > 1.05)
}

pub fn draw_paths(edit pass: RenderPass, light: Light) {
  bottom = light.view.top_left.y + light.view.size.y
  pass.draw_quads(
    gpu.Buffer.of(paths),
    :alpha,
    path => upright(path.middle, path.half_width * 3 + 2, meadow_edge - 0.2, bottom),
    (pixel, path) => path_at(path, pixel.position_2d(), light),
  )
}

pub fn draw_shade(edit pass: RenderPass, tree: Silhouette, light: Light) {
  pass.draw_quads(
    gpu.Buffer.of([light.view]),
    :multiply,
    view => upright(light.middle(), view.size.x / 2, meadow_edge, 4),
    (pixel, _) => tree.shade_at(pixel.position_2d(), light).opaque(),
  )
}

pub fn draw_ponds(edit pass: RenderPass, tree: Silhouette, light: Light) {
  pass.draw_quads(
    gpu.Buffer.of(ponds),
    :alpha,
    pond => upright(pond.middle, pond.half_width + 1.5, -1.2, 2.8),
    (pixel, pond) => pond_at(pond, pixel.position_2d(), tree, light),
  )
}

fn upright(x: F32, half_width: F32, top: F32, bottom: F32) -> Quad {
  Quad.rectangle(vec2(x, (top + bottom) / 2), vec2(half_width * 2, bottom - top), 0)
}

// A path winds from the fields toward the viewer.
pub fn Stretch.path_middle(self, y: F32) -> F32 {
  @middle + (sin(y * 0.7 + @middle) - sin(@middle)) * 0.6
}

fn Stretch.path_half_width(self, y: F32) -> F32 {
  @half_width * (1 + (if y < 0 { y * 0.42 } else { (min(y, 5) * 0.8).tanh() * 0.5 }))
}

fn path_at(path: Stretch, at: Vec2, light: Light) -> Rgba? {
  half_width = path.path_half_width(at.y)
  across = (at.x - path.path_middle(at.y)) / half_width
  outside = (abs(across) - 1) * half_width + (rough(at * vec2(3, 9)) - 0.5) * 0.35
  if outside > 0.1 { return none }

  ruts = smoothstep(0.2, 0, abs(abs(across) - 0.45)) * noise(at * vec2(2, 3))
  pebbles = smoothstep(0.84, 0.9, noise(at * vec2(11, 24)))
  dust = rgb(0.46, 0.22, 0.1).mix(rgb(0.62, 0.39, 0.2), rough(at * vec2(1.2, 4)))
  coverage = smoothstep(0.06, -0.06, outside) * light.coverage(meadow_edge - 0.12 - at.y)
  light.on(dust * (1 - ruts * 0.25 + pebbles * 0.3), 0.8).with_alpha(coverage)
}

// The shore is where the result's length is 1.
fn Stretch.place_in_pond(self, at: Vec2) -> Vec2 {
  vec2((at.x - @middle) / @half_width * 0.93, (at.y - 0.38) / 1.04)
}

fn pond_at(pond: Stretch, at: Vec2, tree: Silhouette, light: Light) -> Rgba? {
  place = pond.place_in_pond(at)
  wobble = (noise(at * vec2(0.7, 1)) - 0.5) * 0.24 * saturate(abs(at.y) * 2)
  outside = (place.length() - 1 + wobble) * 1.5
  if outside > 0.4 { return none }

  mud = light.on(rgb(0.11, 0.075, 0.035) * (0.6 + rough(at * vec2(4, 12))), 0.5)
  color = mud.mix(water_at(at, tree, light), smoothstep(0.01, -0.05, outside))
  color.with_alpha(
    smoothstep(0.14, 0.04, outside + place.y * 0.12 + (noise(at * vec2(9, 14)) - 0.5) * 0.12)
  )
}

fn water_at(at: Vec2, tree: Silhouette, light: Light) -> Rgb {
  ripple = noise(vec2(at.x * 1.1 + light.time * 0.2, at.y * 13 - light.time * 0.7)) - 0.5
  near = saturate((at.y + 0.66) / 2.1 + ripple * 0.08)
  far_bank = 0.2 + 0.8 * smoothstep(0.05, 0.3, near)
  sky = light.horizon.mix(light.zenith, 0.45 + near * 0.55) * far_bank
  mirrored = tree.at(at.x + ripple * 0.3, near * 7.5)
  glint = smoothstep(0.8, 0.95, noise(vec2(at.x * 2.4 - light.time * 0.3, at.y * 26 + ripple * 2)))
  light.on(rgb(0.01, 0.075, 0.08), 0.5)
    + (sky * (1 - mirrored.a * 0.88) + mirrored.rgb()) * rgb(0.36, 0.5, 0.5)
    + light.horizon * (glint * 0.2)
}

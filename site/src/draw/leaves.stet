// The foliage. The CPU places a clump on each twig, and the GPU scatters its leaves.
import gpu
import graphics { RenderPass }
import math { tau }
import shading as s { Rgb, Vec2, noise, random, rgb, saturate, smoothstep, vec2 }
import ./figure { Piece }
import ./light { Light }
import ./shapes { Shape }
import ./sketch { Sketch }

const leaves_per_clump = 36

// `fullness` is the share of its leaves that have opened.
pub data Clump {
  at: Vec2,
  seed: u32,
  radius: F32,
  fullness: F32,
  exposure: F32,
  risk: F32,
  dryness: F32,
}

// Dark leaves behind the wood give the canopy its depth.
pub fn far_clump(piece: Piece, maturity: F32) -> Clump? {
  fullness = saturate(piece.mass) * maturity * smoothstep(-3.3, -4.2, piece.to.y)
  if fullness == 0 { return none }
  Clump {
    at: piece.to - vec2(0, 0.3 * maturity),
    seed: piece.id * 2,
    radius: 0.2 + 0.8 * maturity,
    fullness,
    exposure: piece.exposure * 0.42,
    risk: piece.risk,
    dryness: piece.dryness,
  }
}

// Only thin wood has leaves in front of it, so the great limbs stay in sight.
pub fn near_clump(piece: Piece, maturity: F32) -> Clump? {
  fullness = saturate(piece.mass * 3) * smoothstep(9, 2.5, piece.mass) * (0.2 + 0.8 * maturity)
  if fullness == 0 or piece.id == 0 { return none }
  Clump {
    at: piece.to - vec2(0, 0.15 * maturity),
    seed: piece.id * 2 + 1,
    radius: 0.05 + 0.65 * maturity,
    fullness,
    exposure: piece.exposure,
    risk: piece.risk,
    dryness: piece.dryness,
  }
}

// Figs ripen in one part of the canopy after another.
pub fn figs(pieces: [Piece], light: Light) -> List<Shape> {
  var pen = Sketch(light)
  for piece in pieces {
    if piece.id < 60 or piece.mass > 7 or piece.risk > 0 { continue }
    ripeness = smoothstep(0.5, 0.7, noise(piece.to * 0.25 + vec2(0, light.time * 0.02)))
    if ripeness == 0 { continue }
    pen.begin(piece.to, exposure: 0.3 + piece.exposure * 0.6)
    for k in 0..3 {
      at = (random(Int(piece.id) * 6 + k) - 0.5, random(Int(piece.id) * 6 + k + 3) * 0.7 - 0.3)
      pen.dot(at, 0.065 * ripeness * saturate(piece.mass), if k == 0 { 0xf08a30 } else { 0xe0402a })
    }
  }

  pen.shapes
}

// `place` runs from -1 to 1 along the leaf and across it.
data Leaf { place: Vec2, color: Rgb, half_width: F32 }

pub fn draw(edit pass: RenderPass, clumps: [Clump], light: Light) {
  (buffer, camera) = (gpu.Buffer.of(clumps), pass.camera)
  pass.draw(
    :triangles,
    leaves_per_clump * 6,
    clumps.size,
    :alpha,
    (number, instance) => {
      (at, leaf) = corner(try buffer.items().get(instance), u32.wrap(number), light)
      (camera.project(at), leaf)
    },
    (_, leaf, _) => leaf.color_in(light),
  )
}

// Each leaf is two triangles, so it has six corners.
fn corner(clump: Clump, number: u32, light: Light) -> (Vec2, Leaf) {
  (index, which) = (number / 6, number % 6)
  place = vec2(if which is 1 | 4 | 5 { 1 } else { -1 }, if which is 2 | 3 | 5 { 1 } else { -1 })
  seed = (clump.seed *% leaves_per_clump +% index) *% 4
  (turn, out, luck) = (random(seed), random(seed +% 1).sqrt(), random(seed +% 2))
  offset = s.direction(turn * tau) * out
  var stalk = clump.at + offset * vec2(1.15, 0.72) * clump.radius
  kept = clump.fullness * (1 - clump.dryness.powi(3))
  var opened = saturate((kept * F32(leaves_per_clump) - F32(index)) / 2)

  // A few leaves are always drifting down, and a thirsty limb sheds many.
  if out < 0.02 + clump.dryness * 0.3 {
    fallen = s.fract(light.time * (0.09 + luck * 0.06) + turn * 9)
    stalk = vec2(stalk.x - fallen * 1.5 + s.sin(fallen * 22) * 0.3, s.mix(stalk.y, luck, fallen))
    opened *= smoothstep(1, 0.94, fallen) * 0.8
  }

  half_length = (0.13 + luck * 0.06) * opened
  gust = noise(vec2(stalk.x * 0.15 - light.time * 0.4, 0))
  flutter = s.sin(light.time * (1.5 + luck * 2) + turn * 40) * gust * 0.4
  along = s.direction(turn * tau + luck * 2.4 - 1.2 + flutter) * half_length
  at = stalk + along * (place.x + 1) + along.perpendicular() * (place.y * 0.62)
  color = leaf_color(clump, offset, random(seed +% 3), light)
  (at, Leaf { place, color, half_width: half_length * 0.62 })
}

fn leaf_color(clump: Clump, offset: Vec2, luck: F32, light: Light) -> Rgb {
  billow = 0.5 + noise(clump.at * 0.55 + offset * 0.2) * 1.3
  facing = saturate(0.5 + offset.dot(light.sunward) * 0.5 + (luck - 0.5) * 0.3)
  lit = clump.exposure * facing * billow
  green = rgb(0.018, 0.095, 0.05).mix(rgb(0.16, 0.31, 0.03), saturate(lit + luck * 0.1))
  gold = rgb(0.4, 0.22, 0.02).mix(rgb(0.75, 0.5, 0.04), saturate(lit + luck * 0.4))
  color = green
    .mix(gold, clump.risk * (0.6 + luck * 0.4))
    .mix(rgb(0.3, 0.08, 0.02) * (0.6 + luck), clump.dryness)
  light.on(color, 0.12 + lit)
}

fn Leaf.color_in(self, light: Light) -> s.Rgba {
  width = (1 - @place.x * @place.x) * (0.9 - @place.x * 0.25)
  midrib = smoothstep(0.12, 0.02, @place.y.abs()) * 0.3
  fold = smoothstep(-0.1, 0.1, @place.y) * 0.22
  coverage = light.coverage((@place.y.abs() - width) * @half_width)
  (@color * (0.88 + midrib + fold)).with_alpha(coverage)
}

// Trunks, which are drawn as bundles of strands that twist together and flare at the foot.
import shading { Quad, Rgba, Vec2, abs, clamp, exp, mix, noise, random, sin, smoothstep, vec2 }
import ../life/crown { stem_top }
import ../life/grove { Grove }
import ../rules/wood { Joint }
import ./figure { Piece }
import ./light { Light }
import ./limbs { bark }

// `offset` is its distance from the middle of its bundle, and `tone` darkens those at the back.
pub data Strand {
  top: Vec2,
  foot: Vec2,
  radius: F32,
  offset: F32,
  phase: F32,
  tone: F32,
  dryness: F32,
}

pub fn strands(grove: Grove, pieces: [Piece], is_wanted: fn(Size) -> Bool) -> List<Strand> {
  var all = List<Strand>()
  for id, joint in grove.tree.joints {
    :trunk(girth) = joint.root else continue
    if not is_wanted(id) { continue }
    head = pieces[head_of(id, pieces.size)]
    number = Int(pieces[id].id)
    add_trunk(edit all, head, foot_of(number, joint), girth, number)
  }

  all.sorted_by(strand => strand.foot.y)
}

// The joint at the top of a trunk. A pillar goes down from its joint, but the first trunk goes up.
pub fn head_of(id: Size, joint_count: Size) -> Size {
  if id == 0 { min(stem_top, joint_count - 1) } else { id }
}

// Pillars stand a little before or behind one another, so that the grove doesn't look like a fence.
fn foot_of(id: Int, joint: Joint) -> Vec2 {
  vec2(F32(joint.at.x) / 100, if id == 0 { 0.1 } else { random(id * 3) * 0.6 - 0.35 })
}

fn add_trunk(edit all: List<Strand>, head: Piece, foot: Vec2, girth: Int, id: Int) {
  // The dead trunk crumbles as its head falls, and leaves a stump.
  top = if head.dryness == 1 { vec2(0, min(head.to.y, -0.72)) } else { head.to }
  (width, count) = (F32(girth) / 1000, if id == 0 { 13 } else { 7 })

  // The first trunk's outer strands climb a little higher, to meet its limbs.
  shoulder = if id == 0 { width * 0.22 * smoothstep(-0.72, -3, top.y) } else { 0 }
  for k in 0..count {
    // The outer strands come first, so that the middle ones are in front.
    out = 1 - F32(k) / F32(count)
    luck = random(id * 31 + k)
    all.push(Strand {
      top: top - vec2(0, out * shoulder),
      foot: foot + vec2(0, (1 - out) * width * 0.2),
      radius: width * (0.8 + luck * 0.6) / F32(count) + 0.008,
      offset: width * 0.38 * (if k % 2 == 0 { out } else { -out }),
      phase: luck * 60,
      tone: 1.15 - out * 0.4,
      dryness: head.dryness * smoothstep(-0.72, -2, top.y),
    })
  }
}

pub fn Strand.quad(self, light: Light) -> Quad {
  half = (@foot - @top) / 2
  margin = abs(@offset) * 1.4 + @radius * 3 + 0.09 + light.pixel * 2
  Quad { center: @top + half + vec2(@offset * 1.6, 0), across: vec2(margin, 0), down: half }
}

pub fn Strand.color_at(self, at: Vec2, light: Light) -> Rgba? {
  (down, up) = (at.y - @top.y, @foot.y - at.y)
  flare = exp(-up / (0.12 + abs(@offset) * 0.7))
  twist = sin(at.y * 1.5 + @phase) * @radius * 0.9
  bend = sin(at.y * 0.9 + @foot.x * 7) * sin(@foot.x * 3) * 0.08 * smoothstep(0, 2, down)
  spread = @offset * (0.62 + 0.38 * smoothstep(0, 2.5, down) + flare * 1.8)
  middle = mix(@top.x, @foot.x, down / max(down + up, 0.001)) + spread + twist + bend
  radius = @radius * (1 + flare * 0.7) * (0.5 + 0.5 * smoothstep(0, 0.5, down))
  across = clamp((at.x - middle) / radius, -1, 1)
  below_toe = across * across * radius * 0.4 - up + light.pixel
  coverage = light.coverage(max(abs(at.x - middle) - radius, below_toe))
  if coverage == 0 { return none }

  grain = noise(vec2(across * 2.2 + @phase, at.y * 1.3))
  color = bark(vec2(across, -flare * 0.4), grain, @dryness, at, light) * @tone
  color.with_alpha(coverage * smoothstep(0, @radius, down))
}

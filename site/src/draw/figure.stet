// The tree as it looks at one moment. The Tree changes in jumps, and this smooths them out.
import shading { Vec2, noise, saturate, sin, smoothstep, vec2 }
import ../life/aging { ailing_year, death_year, fall_year }
import ../life/crown { stem_top }
import ../life/grove { Grove, fatal_thirst }
import ../rules/wood { Joint, Point }
import ./collapse

// The piece of limb that ends at joint `id`. `mass` counts the joints from there outward, and
// `exposure` is the share of the sky that it sees. `risk` and `dryness` run from 0 to 1.
pub data Piece {
  id: u32,
  from: Vec2,
  to: Vec2,
  from_radius: F32,
  radius: F32,
  mass: F32,
  exposure: F32,
  risk: F32,
  dryness: F32,
}

pub fn place_of(at: Point) -> Vec2 { vec2(F32(at.x), -F32(at.height)) / 100 }

// There's a piece for each joint, in the same order. `now` is in ticks.
pub fn pieces(grove: Grove, now: F64, wind_time: F32) -> List<Piece> {
  masses = masses_of(grove, now)
  autumn = saturate(collapse.seconds_since(ailing_year, now) / 6)
  var all = List<Piece>()
  for id, joint in grove.tree.joints {
    (place, full_radius) = pose(joint, masses[id], now, wind_time)

    // Where a limb has parted from its parent in the fall, it tapers to a splinter.
    is_broken = joint.is_standing() != grove.tree.joints[joint.parent].is_standing()
    (from, parent_radius) = if id == 0 {
      (place, full_radius)
    } else if is_broken {
      (place, F32(0))
    } else {
      (all[joint.parent].to, all[joint.parent].radius)
    }

    radius = min(full_radius, parent_radius + 0.06)
    all.push(Piece {
      id: u32(id),
      from,
      to: from.mix(place, saturate(F32(now - F64(grove.histories[id].born)) / 9)),
      from_radius: min(parent_radius, radius * 1.4),
      radius,
      mass: masses[id],
      exposure: 1 / (1 + grove.crown.sky.at(joint.at.x, joint.at.height).shade * 0.22),
      risk: if grove.at_risk.get(id) == true or not joint.is_standing() { autumn } else { 0 },
      dryness: dryness_of(grove, id, now),
    })
  }

  all
}

// A joint's place in the picture, and its radius.
fn pose(joint: Joint, mass: F32, now: F64, wind_time: F32) -> (Vec2, F32) {
  at = place_of(joint.at)
  if joint.is_standing() { return (swayed(at, wind_time), radius_for(mass, at)) }
  (collapse.tumbled(at, now), radius_for(mass, at) * collapse.remaining(now))
}

fn dryness_of(grove: Grove, id: Size, now: F64) -> F32 {
  thirst = F32(grove.histories[id].thirst) / F32(fatal_thirst)
  if grove.tree.joints[id].is_living() { return thirst }
  if id <= stem_top { return saturate(collapse.seconds_since(death_year, now) / 6) }
  max(thirst, saturate(collapse.seconds_since(fall_year, now) / 8))
}

// A new joint takes four seconds to count in full, so the limbs thicken smoothly.
fn masses_of(grove: Grove, now: F64) -> List<F32> {
  var masses = grove.histories.map(history => saturate(F32(now - F64(history.born)) / 40))
  for id in reverse 1..masses.size { masses[grove.tree.joints[id].parent] += masses[id] }
  masses
}

// A long limb swells and narrows along the way.
fn radius_for(mass: F32, at: Vec2) -> F32 {
  0.006 + (0.22 + noise(at * 0.45) * 0.26) * (mass / (mass + 45)).pow(0.8)
}

// The breeze moves the top of the canopy, and leaves the low limbs still.
fn swayed(at: Vec2, time: F32) -> Vec2 {
  at + vec2(sin(time * 0.9 + at.x * 0.35 + at.y * 0.3) * smoothstep(-5, -14, at.y) * 0.12, 0)
}

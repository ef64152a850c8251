// The tree as it looks at one moment. The Tree changes in jumps, and this smooths them out.
import shading { Vec2, saturate, sin, smoothstep, vec2 }
import ../life/grove { Grove }
import ../rules/wood { Point }

// The piece of limb that ends at joint `id`. `mass` counts the joints from there outward, and
// `exposure` is the share of the sky that it sees.
pub data Piece {
  id: u32,
  from: Vec2,
  to: Vec2,
  from_radius: F32,
  radius: F32,
  mass: F32,
  exposure: F32,
}

pub fn place_of(at: Point) -> Vec2 { vec2(F32(at.x), -F32(at.height)) / 100 }

// There's a piece for each joint, in the same order. `now` is in ticks.
pub fn pieces(grove: Grove, now: F64, wind_time: F32) -> List<Piece> {
  masses = masses_of(grove, now)
  var all = List<Piece>()
  for id, joint in grove.tree.joints {
    place = swayed(place_of(joint.at), wind_time)
    from = if id == 0 { place } else { all[joint.parent].to }
    grown = saturate(F32(now - F64(grove.histories[id].born)) / 9)
    all.push(Piece {
      id: u32(id),
      from,
      to: from.mix(place, grown),
      from_radius: min(radius_for(masses[joint.parent]), radius_for(masses[id]) * 1.4),
      radius: radius_for(masses[id]),
      mass: masses[id],
      exposure: 1 / (1 + grove.crown.sky.at(joint.at.x, joint.at.height).shade * 0.22),
    })
  }

  all
}

// A new joint takes four seconds to count in full, so the limbs thicken smoothly.
fn masses_of(grove: Grove, now: F64) -> List<F32> {
  var masses = grove.histories.map(history => saturate(F32(now - F64(history.born)) / 40))
  for id in reverse 1..masses.size { masses[grove.tree.joints[id].parent] += masses[id] }
  masses
}

fn radius_for(mass: F32) -> F32 { 0.006 + 0.36 * (mass / (mass + 55)).pow(0.8) }

// The breeze moves the top of the canopy, and leaves the low limbs still.
fn swayed(at: Vec2, time: F32) -> Vec2 {
  at + vec2(sin(time * 0.9 + at.x * 0.35 + at.y * 0.3) * smoothstep(-5, -14, at.y) * 0.12, 0)
}

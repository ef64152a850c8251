// The tree as it looks at one moment. The Tree changes in jumps, and this smooths them out.
import shading { Vec2, saturate, sin, smoothstep, vec2 }
import ../life/aging { ailing_year, death_year, fall_year }
import ../life/crown { stem_top }
import ../life/grove { Grove, fatal_thirst }
import ../life/looks
import ../rules/wood { Point }
import ./collapse

// The piece of limb that ends at the joint whose first number was `id`. `mass` counts the joints
// from there outward, and `exposure` is the share of the sky that it sees. `risk` and `dryness` run
// from 0 to 1.
pub data Piece {
  id: u32,
  from: Vec2,
  to: Vec2,
  from_radius: F32,
  radius: F32,
  mass: F32,
  exposure: F32,
  risk: F32,
  dryness: F32,
}

pub fn place_of(at: Point) -> Vec2 { vec2(F32(at.x), -F32(at.height)) / 100 }

// There's a piece for each joint, in the same order. `now` is in ticks.
pub fn pieces(grove: Grove, now: F64, wind_time: F32) -> List<Piece> {
  masses = looks.masses(grove, now)
  radii = looks.radii(grove, masses, collapse.remaining(now))
  autumn = saturate(collapse.seconds_since(ailing_year, now) / 6)
  var all = List<Piece>()
  for id, joint in grove.tree.joints {
    at = place_of(joint.at)
    is_cut_away = looks.is_cut_away(joint, grove.histories[id])
    place = if joint.is_standing() or is_cut_away {
      swayed(at, wind_time)
    } else {
      collapse.tumbled(at, now)
    }

    radius = if is_cut_away { 0 } else { radii[id] }
    (from, parent_radius) = if id == 0 {
      (place, radius)
    } else if looks.is_broken(grove, id) {
      (place, F32(0))
    } else {
      (all[joint.parent].to, radii[joint.parent])
    }

    all.push(Piece {
      id: u32(grove.histories[id].number(id)),
      from,
      to: from.mix(place, saturate(F32(now - F64(grove.histories[id].born)) / 9)),
      from_radius: min(parent_radius, radius * 1.4),
      radius,
      mass: masses[id],
      exposure: 1 / (1 + grove.crown.sky.at(joint.at.x, joint.at.height).shade * 0.22),
      risk: if grove.at_risk.get(id) == true or not joint.is_standing() { autumn } else { 0 },
      dryness: dryness_of(grove, id, now),
    })
  }

  all
}

fn dryness_of(grove: Grove, id: Size, now: F64) -> F32 {
  thirst = F32(grove.histories[id].thirst) / F32(fatal_thirst)
  if grove.tree.joints[id].is_living() { return thirst }
  if id <= stem_top { return saturate(collapse.seconds_since(death_year, now) / 6) }
  max(thirst, saturate(collapse.seconds_since(fall_year, now) / 8))
}

// The breeze moves the top of the canopy, and leaves the low limbs still.
fn swayed(at: Vec2, time: F32) -> Vec2 {
  at + vec2(sin(time * 0.9 + at.x * 0.35 + at.y * 0.3) * smoothstep(-5, -14, at.y) * 0.12, 0)
}

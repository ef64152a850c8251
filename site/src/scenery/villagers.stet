// Who is where. Some people walk the paths all day, and others come once there's shade.
import shading { cos, fract, random, sin, smoothstep, vec2 }
import ../draw/figure { place_of }
import ../draw/ground { Stretch }
import ../draw/sketch { Sketch }
import ../life/grove { Grove }
import ../life/shade
import ../rules/land
import ./buildings { foot_of }
import ./people { dresses }

const swing_places = [-1330, 1850, -4600]

pub fn add_all(edit pen: Sketch, grove: Grove) {
  for number, path in ground.paths { add_walker(edit pen, grove, path, number) }
  for x in swing_places { add_swing(edit pen, grove, x) }
  add_tea_drinkers(edit pen, presence(grove, land.tea_stall.middle()))
  add_gossips(edit pen, presence(grove, land.well.middle()))

  pen.begin(foot_of(land.shrine) + vec2(-1.4, 0.8), exposure: 0.5)
  pen.opacity = presence(grove, land.shrine.middle())
  people.add_cross_legged(edit pen, dresses[5])
}

// It rises from 0 to 1 just after a place comes into shade.
pub fn presence(grove: Grove, x: Int) -> F32 {
  smoothstep(0, 10, F32(shade.duration(grove, x) else 0))
}

// A walker comes from the fields, growing larger, or goes back to them.
fn add_walker(edit pen: Sketch, grove: Grove, path: Stretch, number: Int) {
  trips = pen.light.time / 34 + F32(number) * 0.56
  trip = trips.to_int_clamped()
  progress = if trip % 2 == 1 { fract(trips) } else { 1 - fract(trips) }
  y = progress * (3 + progress * 6) - 1.3
  x = path.path_middle(y) + (random(trip) - 0.5) * 0.5
  facing = F32(1).copysign(cos(y * 0.7 + path.middle) * (F32(trip % 2) - 0.5))
  pen.begin(
    vec2(x, y),
    exposure: grove.crown.sky.sun_on_ground(x) + 0.1,
    size: 0.95 + y * 0.1,
    facing: facing,
  )
  pen.add_lamplight(0.4)
  pen.opacity = smoothstep(0, 0.04, progress) * smoothstep(1, 0.96, progress)
  dress = dresses[(trip + number + 3) % 5]
  people.add_standing(edit pen, dress, sin(pen.light.time * 4.5 + F32(number)))
  if dress.is_sari { people.add_water_pot(edit pen, (0, 1.66)) }
  pen.lamp((0.22, 0.62), 1.6)
}

fn add_tea_drinkers(edit pen: Sketch, opacity: F32) {
  for k, x in [F32(-2.2), -0.6, 1.9] {
    pen.begin(
      foot_of(land.tea_stall) + vec2(x, 0.75),
      exposure: 0.5,
      facing: if k == 0 { 1 } else { -1 },
    )
    pen.add_lamplight(0.6)
    pen.opacity = opacity
    pen.block((0, 0), 0.45, (0.24, 0.19), 0xb98a55)
    people.add_seated(
      edit pen,
      dresses[k + 1],
      smoothstep(0.5, 0.9, sin(pen.light.time * 0.8 + x * 2)),
    )
  }
}

fn add_gossips(edit pen: Sketch, opacity: F32) {
  for k, x in [F32(-1.1), 0.9] {
    pen.begin(foot_of(land.well) + vec2(x, 0.6), exposure: 0.5, facing: -x.sign())
    pen.opacity = opacity
    people.add_standing(edit pen, dresses[k * 4], sin(pen.light.time + x) * 0.3)
    people.add_water_pot(edit pen, (0.5, 0))
  }
}

fn add_swing(edit pen: Sketch, grove: Grove, x: Int) {
  limb = place_of(grove.tree.joints[shade.limb_over(grove, x) else return].at)
  rope = -limb.y - 0.35
  angle = sin(pen.light.time * 1.5 + limb.x) * 1.1 / rope
  seat = limb + vec2(sin(angle), cos(angle)) * rope
  pen.begin(vec2(limb.x, 0.5), exposure: 0.5)
  pen.opacity = presence(grove, x)
  pen.line((0, 0.5 - limb.y), (seat.x - limb.x, 0.5 - seat.y), 0.018, 0xe8d0a0)

  pen.move_to(seat + vec2(-0.1, 0.32), size: 0.7)
  pen.line((-0.2, 0.42), (0.4, 0.42), 0.04, 0x8a5a30)
  pen.line((0.3, 0.52), (0.5 + angle, 0.25 + angle), 0.05, 0xa06a44)
  pen.line((0, 0.54), (0.3, 0.54), 0.09, 0x3a62a8)
  people.add_upper_body(edit pen, people.Dress { top: 0xff4a5a, bottom: 0 }, 0.58, (0.16, 1.05))
}

// Lotuses, reeds and ducks.
import shading { cos, random, sin, vec2 }
import ../draw/ground { Stretch }
import ../draw/sketch { Sketch }
import ../life/sky { Sky }

pub fn add_all(edit pen: Sketch, sky: Sky) {
  for number, pond in ground.ponds {
    if not pen.light.shows(pond.middle, 5) { continue }
    sun = sky.sun_on_ground(pond.middle)
    pen.begin(vec2(pond.middle + pond.half_width * 0.45, -0.52), exposure: sun, size: 0.8)
    add_reeds(edit pen, number)
    for k in 0..9 {
      across = (random(number * 40 + k) - 0.5) * pond.half_width * 0.8
      pen.begin(
        vec2(pond.middle + across + F32(k % 2) * 1.8 - 0.9, 0.4 + F32(k) * 0.08),
        exposure: sun,
        size: 0.8 + random(k) * 0.5,
      )
      add_lotus(edit pen, k % 3 == 0)
    }

    for k in 0..3 { add_duck(edit pen, pond, k, sun) }
    pen.begin(vec2(pond.middle - pond.half_width * 0.8, 1.15), exposure: sun)
    add_reeds(edit pen, number + 9)
  }
}

fn add_reeds(edit pen: Sketch, seed: Int) {
  for k in 0..12 {
    (x, height) = (F32(k) * 0.08 - 0.45, 0.55 + random(seed * 20 + k) * 0.7)
    tip = (x * 1.5 + sin(pen.light.time * 1.3 + x * 3) * 0.05, height)
    pen.taper((x, 0), tip, (0.028, 0.006), if k % 2 == 0 { 0x4d7a2e } else { 0x7a9c3c })
    if k % 4 == 1 { pen.line(tip, (tip.0, height + 0.14), 0.032, 0x7a4a28) }
  }
}

// The flower closes at night.
fn add_lotus(edit pen: Sketch, has_flower: Bool) {
  pen.oval((0, -0.015), (0.3, 0.085), 0x24583a)
  pen.oval((0, 0), (0.28, 0.075), 0x62a04a)
  if not has_flower { return }
  for k in [-2, 2, -1, 1, 0] {
    angle = F32(k) * (0.5 - pen.light.night * 0.38)
    pen.taper(
      (sin(angle) * 0.08, 0.1),
      (sin(angle) * 0.24, 0.07 + cos(angle) * 0.24),
      (0.06, 0.008),
      if k % 2 == 0 { 0xffb0cc } else { 0xf06a9c },
    )
  }
}

// Number 0 is the mother, and her ducklings follow her round the pond.
fn add_duck(edit pen: Sketch, pond: Stretch, number: Int, sun: F32) {
  turn = pen.light.time * 0.13 + pond.middle - F32(number) * 0.24
  at = vec2(pond.middle + sin(turn) * pond.half_width * 0.7, 0.1 + cos(turn) * 0.18)
  pen.begin(
    at,
    exposure: sun,
    size: if number == 0 { 1 } else { 0.5 },
    facing: F32(1).copysign(cos(turn)),
  )
  feathers: u32 = if number == 0 { 0xfaf6ea } else { 0xffdc60 }
  pen.oval((0, 0.08), (0.24, 0.11), feathers)
  pen.taper((-0.14, 0.1), (-0.31, 0.2), (0.07, 0.01), feathers)
  pen.line((0.15, 0.12), (0.19, 0.31), 0.06, feathers)
  pen.taper((0.25, 0.31), (0.35, 0.29), (0.03, 0.012), 0xf08a20)
}

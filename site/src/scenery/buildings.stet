// The tea stall, the well and the shrine.
import shading { Vec2, fract, sin, vec2 }
import ../draw/sketch { Sketch }
import ../life/sky { Sky }
import ../rules/land { Obstacle }
import ./people

const timber = 0x6b452b
const stone = 0xa79c8c
const brass = 0xe0a93c
const whitewash = 0xf1e6d0
const vermilion = 0xc8452c

pub fn add_all(edit pen: Sketch, sky: Sky) {
  begin_at(edit pen, land.tea_stall, sky)
  add_tea_stall(edit pen)
  begin_at(edit pen, land.well, sky)
  add_well(edit pen)
  begin_at(edit pen, land.shrine, sky)
  add_shrine(edit pen)
}

pub fn foot_of(building: Obstacle) -> Vec2 { vec2(F32(building.middle()) / 100, 0.1) }

fn begin_at(edit pen: Sketch, building: Obstacle, sky: Sky) {
  pen.begin(foot_of(building), exposure: sky.sun_on_ground(foot_of(building).x))
  pen.opacity = 0.3
  pen.oval((0, -0.05), (F32(building.east - building.west) / 180, 0.4), 0x3a2a14)
  pen.opacity = 1
}

fn add_tea_stall(edit pen: Sketch) {
  pen.add_lamplight(0.8)
  pen.box((0, 0), 0.16, 2.5, stone)
  for k in 0..10 {
    pen.box((-0.55 + F32(k) * 0.28, 0.16), 2.2, 0.15, if k % 2 == 0 { 0x1f5f66 } else { 0x246b70 })
  }

  pen.box((0.7, 1.62), 0.05, 1.25, 0xb98a55)
  for k, jar in [u32(0xf2b134), 0xd9573b, 0xf3e3b5, 0x8fb84a, 0xe07a9a] {
    pen.box((-0.3 + F32(k) * 0.5, 1.67), 0.24, 0.09, jar)
    pen.box((-0.3 + F32(k) * 0.5, 1.91), 0.05, 0.07, vermilion)
  }

  for x in [F32(-2.2), -0.7, 2.15] { pen.box((x, 0.16), 2.3, 0.05, timber) }
  add_keeper(edit pen)
  add_counter(edit pen)
  add_awning(edit pen)
  pen.line((-1.4, 2.3), (-1.4, 2), 0.01, 0x222222)
  pen.block((-1.4, 1.82), 0.2, (0.08, 0.05), 0xffe9b0)
  pen.lamp((-1.4, 1.9), 3.6)
}

// He pours the tea from a height, to froth it.
fn add_keeper(edit pen: Sketch) {
  pen.move_to(foot_of(land.tea_stall) + vec2(0.6, 0))
  hand = (F32(0.45), 1.55 + sin(pen.light.time * 1.6) * 0.18)
  pen.line((0.52, hand.1), (0.52, 1.1), 0.012, 0xe8b070)
  people.add_upper_body(edit pen, people.dresses[1], 1.02, hand)
  pen.dot(hand, 0.07, brass)
  pen.move_to(foot_of(land.tea_stall))
}

fn add_counter(edit pen: Sketch) {
  pen.box((0.72, 0.16), 0.85, 1.42, 0x3f9aa0)
  pen.box((0.72, 1), 0.08, 1.52, 0xc99a62)

  // The sign is a steaming cup.
  pen.box((0.72, 0.3), 0.56, 0.5, 0xf7d560)
  pen.block((0.72, 0.38), 0.24, (0.1, 0.16), vermilion)
  for x in [F32(0.66), 0.78] { pen.line((x, 0.68), (x + 0.03, 0.79), 0.014, vermilion) }

  pen.box((-0.15, 1.08), 0.1, 0.2, 0x3a3230)
  pen.oval((-0.15, 1.32), (0.2, 0.16), brass)
  pen.taper((-0.3, 1.3), (-0.46, 1.47), (0.04, 0.02), brass)
  for k in 0..4 {
    pen.block((1.5 + F32(k) * 0.16, 1.08), 0.13, (0.04, 0.055), 0xd08a50)
  }

  for k in 0..6 {
    age = fract(pen.light.time * 0.3 + F32(k) / 6)
    pen.opacity = (1 - age) * 0.45
    pen.dot(
      (-0.48 - age * 0.3 + sin(age * 8) * 0.05, 1.52 + age * 0.7),
      0.03 + age * 0.13,
      0xffffff,
    )
  }

  pen.opacity = 1
}

fn add_awning(edit pen: Sketch) {
  for k in 0..14 {
    x = (F32(k) - 6.5) * 0.34
    pen.line((x, 2.42), (x, 2.32), 0.17, if k % 2 == 0 { 0xf2b134 } else { whitewash })
  }

  pen.block((0, 2.4), 0.56, (2.55, 2.3), 0x9c4226)
  for k in 0..21 {
    across = F32(k - 10) / 10
    pen.line(
      (across * 2.5, 2.44),
      (across * 2.26, 2.92),
      0.07,
      if k % 3 == 0 { 0xd0703e } else { 0xbf5d34 },
    )
  }

  pen.line((-2.3, 2.96), (2.3, 2.96), 0.06, 0x8a3a22)
}

fn add_well(edit pen: Sketch) {
  pen.box((0, 0), 0.18, 1.5, stone)
  for x in [F32(-0.9), 0.9] { pen.box((x, 0.9), 1.5, 0.06, timber) }
  pen.line((-1.1, 2.35), (1.1, 2.35), 0.06, timber)
  pen.dot((0, 2.25), 0.15, 0x4a3a30)
  swing = sin(pen.light.time * 1.3) * 0.04
  pen.line((0.13, 2.25), (0.13 + swing, 1.55), 0.012, 0xd8c090)
  pen.block((0.13 + swing, 1.3), 0.26, (0.1, 0.15), brass)
  pen.box((0, 0.18), 0.74, 1.08, 0x6f4634)
  for row in 0..4 {
    for k in 0..(6 - row % 2) {
      x = (F32(k) - 2.5 + F32(row % 2) / 2) * 0.36
      pen.box(
        (x, 0.2 + F32(row) * 0.18),
        0.15,
        0.165,
        if (k + row * 2) % 3 == 0 { 0xc27850 } else { 0xad6442 },
      )
    }
  }

  pen.box((0, 0.9), 0.12, 1.2, whitewash)
}

fn add_shrine(edit pen: Sketch) {
  pen.add_lamplight(0.4)
  for k in 0..20 {
    pen.box(((F32(k) - 9.5) * 0.25, 0), 0.4, 0.13, if k % 2 == 0 { vermilion } else { whitewash })
  }

  pen.box((0, 0.4), 0.1, 2.55, stone)
  pen.box((0, 0.5), 1.8, 1, whitewash)
  for x in [F32(-2.2), -1.5, 1.5, 2.2] { pen.block((x, 0.5), 1.8, (0.11, 0.08), whitewash) }
  pen.block((0, 2.3), 0.28, (2.55, 2.35), 0xd9a05b)
  for tier in 0..4 {
    half_width = 1 - F32(tier) * 0.2
    pen.block(
      (0, 2.58 + F32(tier) * 0.22),
      0.22,
      (half_width, half_width - 0.12),
      if tier % 2 == 0 { whitewash } else { 0xe08a4a },
    )
  }

  pen.taper((0, 3.55), (0, 3.82), (0.12, 0.01), brass)
  pen.box((0, 0.5), 1, 0.45, 0x38201c)
  pen.dot((0, 1.5), 0.45, 0x38201c)
  pen.taper((0, 0.72), (0, 1.05), (0.22, 0.15), 0xf07a20)
  for k in 0..15 {
    across = F32(k - 7) / 7
    pen.dot(
      (across * 0.9, 1.95 + across * across * 0.3),
      0.06,
      if k % 2 == 0 { 0xff9a1a } else { 0xffd23a },
    )
  }

  for x in [F32(-1.85), -0.7, 0.7, 1.85] { pen.lamp((x, 0.6), 1.5) }
}

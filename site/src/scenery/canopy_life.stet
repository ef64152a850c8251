// What lives in the canopy. The wider the grove, the more of it there is.
import shading { cos, noise, random, saturate, sin, smoothstep, vec2 }
import ../draw/figure { place_of }
import ../draw/sketch { Sketch }
import ../life/grove { Grove }
import ../life/shade
import ./villagers { presence }

const langur_places = [-3950, -3200, -820, 2380, 2470, 5300]
const lantern_places = [-4950, -3600, -2300, -1650, -300, 600, 950, 1300, 2900, 3600, 4400, 5100]

pub fn add_all(edit pen: Sketch, grove: Grove) {
  for x in langur_places {
    if begin_on_limb(edit pen, grove, x) { add_langur(edit pen, F32(x)) }
  }

  for x in lantern_places {
    if begin_on_limb(edit pen, grove, x) { add_lantern(edit pen, F32(x)) }
  }

  for k in 0..36 { add_flier(edit pen, grove, k) }
  if pen.light.night > 0 { add_fireflies(edit pen, grove) }
}

fn begin_on_limb(edit pen: Sketch, grove: Grove, x: Int) -> Bool {
  if not pen.light.shows(F32(x) / 100, 3) { return false }
  limb = shade.limb_over(grove, x) else return false
  pen.begin(place_of(grove.tree.joints[limb].at), facing: if random(x) < 0.5 { 1 } else { -1 })
  pen.opacity = presence(grove, x)
  true
}

fn add_langur(edit pen: Sketch, phase: F32) {
  (fur, dark) = (u32(0xd8d0c0), u32(0x242024))
  flick = sin(pen.light.time * 1.4 + phase) * 0.12
  pen.line((-0.15, 0.2), (-0.3, -0.3), 0.028, fur)
  pen.line((-0.3, -0.3), (-0.26 + flick, -0.95), 0.024, fur)
  pen.taper((0, 0.28), (0.06, 0.56), (0.19, 0.13), fur)
  pen.line((0.05, 0.2), (0.28, 0.4), 0.07, 0xb8ae9c)
  pen.line((0.28, 0.4), (0.28, 0.1), 0.045, 0xb8ae9c)
  pen.dot((0.1, 0.76), 0.14, 0xf4eee0)
  pen.dot((0.11 + sin(pen.light.time * 0.5 + phase) * 0.05, 0.75), 0.078, dark)
}

fn add_lantern(edit pen: Sketch, phase: F32) {
  x = sin(pen.light.time * 1.3 + phase) * 0.05
  pen.line((0, 0), (x, -0.8), 0.01, 0x3a2a1a)
  pen.add_lamplight(1.6)
  pen.block((x, -0.98), 0.18, (0.17, 0.06), 0xffc040)
  pen.block((x, -1.16), 0.18, (0.06, 0.17), 0xf05a40)
  pen.glow((x, -1), 2.6, 0xffa040, pen.lamps() * 0.5)
}

// Parakeets wheel round the canopy in threes by day, and fruit bats take over at night.
fn add_flier(edit pen: Sketch, grove: Grove, number: Int) {
  home = F32(number / 3) * 9 - 49
  turn = pen.light.time * (0.3 + random(number / 3) * 0.15) + home - F32(number % 3) * 0.14
  at = vec2(home + sin(turn) * 8, -11 + sin(turn * 2 + home) * 1.8 + random(number) * 0.9)
  if not pen.light.shows(at.x, 1) { return }
  pen.begin(at, exposure: 1.1, facing: (cos(turn) * 4).clamp(-1, 1))
  pen.opacity =
    presence(grove, (home * 100).to_int_clamped()) * saturate((pen.light.night - 0.5).abs() * 4)
  flap = sin(pen.light.time * 11 + F32(number) * 2) * 0.3
  if pen.light.night > 0.5 { add_bat(edit pen, flap) } else { add_parakeet(edit pen, flap) }
}

fn add_parakeet(edit pen: Sketch, flap: F32) {
  pen.taper((-0.05, 0), (-0.55, -0.04), (0.04, 0.008), 0x38b8a0)
  pen.taper((0.16, 0.02), (-0.1, 0), (0.07, 0.05), 0x8ae030)
  pen.taper((0.04, 0), (-0.14, flap * 1.3), (0.075, 0.01), 0x48b838)
  pen.dot((0.24, 0.01), 0.035, 0xf02a2a)
}

fn add_bat(edit pen: Sketch, flap: F32) {
  for side in [F32(-1), 1] {
    pen.taper((0, 0), (side * 0.22, 0.08 + flap * 0.4), (0.07, 0.05), 0x14101a)
    pen.taper((side * 0.22, 0.08 + flap * 0.4), (side * 0.5, flap), (0.06, 0.005), 0x14101a)
  }
}

fn add_fireflies(edit pen: Sketch, grove: Grove) {
  for k in (grove.crown.west / 25)..(grove.crown.east / 25) {
    if not pen.light.shows(F32(k) / 4, 2) { continue }
    drift = vec2(
      noise(vec2(F32(k) * 3, pen.light.time * 0.25)),
      noise(vec2(pen.light.time * 0.2, F32(k) * 3)),
    )
    blink =
      smoothstep(0.1, 0.9, sin(pen.light.time * (1 + random(k)) + F32(k) * 7)) * pen.light.night
    pen.begin_bright(vec2(F32(k) / 4 - 1, 0.5 - random(k * 5).powi(2) * 8) + drift * 2)
    pen.glow((0, 0), 0.45, 0xb0ff50, blink * 0.35)
    pen.glow((0, 0), 0.1, 0xe8ff90, blink * 9)
  }
}

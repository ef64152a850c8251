// How the first trunk looks as it fails, and how the wood that it bore comes down.
import shading { Vec2, noise, random, saturate, smoothstep, vec2 }
import ../life/aging { ailing_year, fall_year }
import ../life/grove { ticks_per_second, ticks_per_year }
import ./sketch { Sketch }

// `now` is in ticks. The result is negative before that year.
pub fn seconds_since(year: Int, now: F64) -> F32 {
  F32(now - F64(year * ticks_per_year)) / F32(ticks_per_second)
}

// Where a point of fallen wood has got to. The middle gives way first, and all of it ends in a
// heap.
pub fn tumbled(at: Vec2, now: F64) -> Vec2 {
  seconds = max(seconds_since(fall_year, now) - at.x.abs() * 0.06, 0)
  heap = at.y * 0.05 + 0.5 - noise(at * 0.6) * 0.9
  y = min(at.y + 2.2 * seconds * seconds, max(heap, at.y))
  vec2(at.x + (y - at.y) * (at.x * 0.03 + (noise(at * 0.4) - 0.5) * 0.5), y)
}

// How much of the fallen wood hasn't yet rotted away.
pub fn remaining(now: F64) -> F32 { smoothstep(16, 5, seconds_since(fall_year, now)) }

// A hollow opens in the trunk. After the fall there's dust, and then a lamp on the stump.
pub fn add_signs(edit pen: Sketch, now: F64) {
  pen.begin(vec2(0, 0.3), exposure: 0.6)
  seconds = seconds_since(fall_year, now)
  if seconds < 0 {
    hollow = saturate(seconds_since(ailing_year, now) / 50)
    if hollow > 0 {
      pen.taper((0.03, 0.5), (-0.09, 0.5 + hollow * 0.8), (hollow * 0.26, hollow * 0.15), 0x33241a)
      pen.taper(
        (-0.09, 0.5 + hollow * 0.8),
        (0.08, 0.5 + hollow * 1.8),
        (hollow * 0.15, 0.005),
        0x33241a,
      )
    }

    return
  }

  pen.opacity = smoothstep(0.8, 1.4, seconds)
  pen.oval((0, 0.85), (0.72, 0.16), 0xa8855a)
  pen.oval((0, 0.85), (0.42, 0.09), 0x3a2616)
  add_dust(edit pen, seconds)
  pen.opacity = smoothstep(12, 16, seconds)
  for k in 0..15 {
    across = F32(k - 7) / 7
    pen.dot(
      (across * 0.74, 0.42 + across * across * 0.33),
      0.07,
      if k % 2 == 0 { 0xff9a1a } else { 0xffd23a },
    )
  }

  pen.oval((0, 0.9), (0.14, 0.06), 0xc8642c)
  pen.lamp((0, 1.02), 3)
}

fn add_dust(edit pen: Sketch, seconds: F32) {
  for k in 0..40 {
    x = (random(k) - 0.5) * 9
    age = (seconds - 1 - x.abs() * 0.15) / 5
    if not (0 < age < 1) { continue }
    pen.opacity = (1 - age).powi(2) * 0.3
    pen.dot(
      (x * (1 + age * 0.5), age.sqrt() * random(k + 50) * 2.6),
      0.2 + age.sqrt() * 0.9,
      0xd8bf98,
    )
  }
}

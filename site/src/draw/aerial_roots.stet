// Roots that are still in the air.
import shading { Vec2, random, saturate, sin, smoothstep }
import ../life/crown { stem_top }
import ../life/grove { Grove }
import ../life/roots { Hanging }
import ./figure { Piece }
import ./sketch { Sketch }

// `lead` is how much of the next tick has passed.
pub fn add_hanging(edit pen: Sketch, grove: Grove, root: Hanging, top: Vec2, lead: F32) {
  :hanging(length) = grove.tree.joints[root.joint].root else return
  growth = if root.blocked_for == 0 { lead * F32(roots.descent) } else { 0 }
  meters = (F32(length) + growth) / 100
  pen.begin(top, exposure: 1.1)
  pen.add_lamplight(0.4)
  pen.opacity = saturate(2 - 2 * F32(root.blocked_for) / F32(roots.patience))
  for k in reverse 0..4 {
    add_thread(
      edit pen,
      meters * (1 - F32(k) * 0.13),
      0.028 - F32(k) * 0.004,
      F32(grove.histories[root.joint].number(root.joint) + k * 2),
      0x9a5532,
    )
  }
}

// The short beards on old limbs are only decoration, and never come near the ground.
pub fn add_beard(edit pen: Sketch, piece: Piece) {
  luck = random(piece.id *% 7)
  if piece.id <= stem_top or piece.mass < 20 or not (-8 < piece.to.y < -3.8) or luck > 0.75 {
    return
  }

  pen.begin(piece.to, exposure: 0.35)
  for k in 0..2 {
    length = -piece.to.y * (0.2 + luck * 0.36 - F32(k) * 0.07) * smoothstep(20, 70, piece.mass)
    add_thread(edit pen, length, 0.011, luck * 70 + F32(k) * 2, 0x7a5a3c)
  }
}

fn add_thread(edit pen: Sketch, length: F32, radius: F32, phase: F32, color: u32) {
  swing = sin(pen.light.time * 1.2 + phase * 0.2) * 0.06
  links = (length * 2).to_int_clamped(0, 30) + 1
  var last: sketch.Spot = (0, 0)
  for k in 1..=links {
    down = length * F32(k) / F32(links)
    next = (sin(down * 2.2 + phase) * 0.055 + swing * saturate(down / 2), -down)
    pen.line(last, next, radius, color)
    last = next
  }

  // The growing tip is pale.
  pen.taper((last.0, last.1 + min(length, 0.14)), last, (radius * 1.2, radius * 0.7), 0xf0d9a0)
}

// Marks that show which limbs are waiting, and where a root would go.
import shading { fract, vec2 }
import ../life/grove { Grove }
import ../rules/land { surface_height }
import ../world { Aim }
import ./figure { place_of }
import ./sketch { Sketch }

const amber = 0xffc23d

// Marks grow as the camera steps back, so that they can still be seen.
fn mark_size(pen: Sketch) -> F32 { 0.4 + pen.light.view.size.y / 26 }

pub fn add_waiting_tips(edit pen: Sketch, grove: Grove) {
  pulse = fract(pen.light.time * 0.7)
  for tip in grove.straining_tips() {
    pen.begin_bright(place_of(tip), size: mark_size(pen))
    pen.glow((0, 0), 0.8, amber, 0.8)
    pen.dot((0, 0), 0.17, 0x3a2408)
    pen.dot((0, 0), 0.13, amber)
    pen.opacity = 1 - pulse
    pen.ring((0, 0), (0.2 + pulse * 0.4, 0.2 + pulse * 0.4), amber)
  }
}

// A dashed plumb line, which ends in a ring on soil and in a cross anywhere else.
pub fn add_aim(edit pen: Sketch, aim: Aim, can_drop: Bool) {
  (top, size) = (place_of(aim.at), mark_size(pen))
  bottom = vec2(top.x, -F32(surface_height(aim.ground)) / 100)
  color: u32 = if aim.ground == :soil { 0xffffff } else { 0xff4530 }
  pen.begin_bright(bottom, size: size)
  pen.opacity = if can_drop { 1 } else { 0.35 }
  height = (bottom.y - top.y) / size
  for k in 1..(height / 0.3).to_int_clamped(1, 200) {
    pen.line((0, F32(k) * 0.3), (0, F32(k) * 0.3 + 0.13), 0.022, color)
  }

  pen.ring((0, height), (0.2, 0.2), color)
  if aim.ground == :soil {
    pen.ring((0, 0), (0.5, 0.17), color)
    pen.oval((0, 0), (0.2, 0.07), color)
  } else {
    pen.line((-0.18, -0.18), (0.18, 0.18), 0.05, color)
    pen.line((-0.18, 0.18), (0.18, -0.18), 0.05, color)
  }
}

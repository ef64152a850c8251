// The animals that settle on the ground once it's shaded.
import shading { cos, sin, smoothstep, vec2 }
import ../draw/sketch { Sketch }
import ../life/grove { Grove }
import ./villagers { presence }

pub fn add_all(edit pen: Sketch, grove: Grove) {
  for x in [-2580, 4150] {
    pen.begin(vec2(F32(x) / 100, 1.1), exposure: 0.5, facing: F32(-x.sign()))
    pen.opacity = presence(grove, x)
    add_cow(edit pen)
  }

  for x in [-5480, 3080] {
    pen.begin(vec2(F32(x) / 100, 1.2), exposure: 0.7)
    pen.opacity = presence(grove, x)
    add_peacock(edit pen)
  }
}

fn add_cow(edit pen: Sketch) {
  (hide, shadowed) = (u32(0xf4ecdc), u32(0xc9bba6))
  nod = sin(pen.light.time * 1.1) * 0.03
  pen.line((-0.8, 0.45), (-1.05, 0.2 + sin(pen.light.time * 2) * 0.14), 0.025, shadowed)
  pen.line((-0.48, 0.34), (0.3, 0.34), 0.35, hide)
  pen.dot((0.3, 0.7), 0.17, shadowed)
  pen.taper((0.45, 0.42), (0.78, 0.8 + nod), (0.26, 0.15), hide)
  pen.line((-0.55, 0.08), (-0.05, 0.05), 0.08, shadowed)
  pen.line((0.35, 0.06), (0.78, 0.06), 0.07, shadowed)
  for x in [F32(0.72), 0.86] {
    pen.taper((x, 0.92 + nod), (x * 1.5 - 0.42, 1.24 + nod), (0.04, 0.01), 0xe0502a)
  }

  pen.taper((0.82, 0.84 + nod), (1.08, 0.66 + nod * 2), (0.15, 0.09), hide)
  pen.taper((0.72, 0.84 + nod), (0.56, 0.7), (0.06, 0.03), shadowed)
  pen.dot((1.12, 0.64 + nod * 2), 0.06, 0x5a4a48)
  pen.dot((0.9, 0.84 + nod), 0.025, 0x20181a)
}

// Now and then he spreads his tail.
fn add_peacock(edit pen: Sketch) {
  spread = smoothstep(-0.4, 0.1, sin(pen.light.time * 0.35))
  for k in -7..=7 {
    angle = F32(k) * (0.02 + spread * 0.18) - (1 - spread) * 1.7
    eye = (sin(angle) * 0.95, 0.42 + cos(angle) * 0.95)
    pen.taper((0, 0.42), eye, (0.02, 0.11), if k % 2 == 0 { 0x1f8a58 } else { 0x3aa050 })
    pen.dot(eye, 0.075, 0xe0b040)
    pen.dot(eye, 0.045, 0x1838b0)
  }

  for x in [F32(-0.02), 0.08] { pen.line((x, 0), (x, 0.35), 0.014, 0x8a7a60) }
  pen.oval((0.03, 0.42), (0.22, 0.14), 0x1850d0)
  pen.taper((0.16, 0.46), (0.23, 0.84), (0.09, 0.045), 0x1868e8)
  pen.taper((0.26, 0.85), (0.36, 0.82), (0.02, 0.005), 0xe0d0a0)
}

// How the villagers are drawn. Each faces to the right, with their feet at the origin.
import ../draw/sketch { Sketch, Spot }

const skin = 0xa06a44
const hair = 0x20181a

pub data Dress { top: u32, bottom: u32, is_sari: Bool = false }

pub const dresses: List<Dress> = [
  Dress { top: 0xffc83a, bottom: 0xe0306a, is_sari: true },
  Dress { top: 0xf6f0e0, bottom: 0x3a62a8 },
  Dress { top: 0xd83a3a, bottom: 0xff9a2a, is_sari: true },
  Dress { top: 0x58b0e0, bottom: 0xf0e8d4 },
  Dress { top: 0x30c0b0, bottom: 0x8a3ab0, is_sari: true },
  Dress { top: 0xff8a1a, bottom: 0xf07010 },
]

// `stride` swings from -1 to 1 as they walk.
pub fn add_standing(edit pen: Sketch, dress: Dress, stride: F32) {
  for side in [F32(-1), 1] {
    pen.line((side * 0.05, 0.6), (side * (0.06 + stride * 0.14), 0.04), 0.045, skin)
    pen.line((side * 0.05, 0.85), (side * (0.06 + stride * 0.08), 0.35), 0.085, dress.bottom)
  }

  if dress.is_sari { pen.block((0, 0.12), 0.82, (0.24, 0.14), dress.bottom) }
  add_upper_body(edit pen, dress, 0.9, (0.1 - stride * 0.18, 0.8))
}

// `sip` runs from 0 to 1 as they raise their cup.
pub fn add_seated(edit pen: Sketch, dress: Dress, sip: F32) {
  pen.line((0.36, 0.48), (0.36, 0.05), 0.05, skin)
  pen.line((0, 0.54), (0.34, 0.52), 0.095, dress.bottom)
  pen.line((0.35, 0.5), (0.35, 0.25), 0.075, dress.bottom)
  hand = (0.32 - sip * 0.15, 0.8 + sip * 0.32)
  add_upper_body(edit pen, dress, 0.58, hand)
  pen.block(hand, 0.11, (0.035, 0.05), 0xf0d0a0)
}

pub fn add_cross_legged(edit pen: Sketch, dress: Dress) {
  pen.line((-0.24, 0.1), (0.28, 0.1), 0.11, dress.bottom)
  add_upper_body(edit pen, dress, 0.18, (0.3, 0.24))
}

pub fn add_upper_body(edit pen: Sketch, dress: Dress, hip: F32, hand: Spot) {
  pen.taper((0, hip + 0.05), (0, hip + 0.36), (0.135, 0.15), dress.top)
  if dress.is_sari {
    pen.line((0.08, hip), (-0.08, hip + 0.42), 0.07, dress.bottom)
    pen.dot((-0.14, hip + 0.6), 0.06, hair)
  }

  pen.dot((-0.01, hip + 0.66), 0.12, hair)
  pen.dot((0.03, hip + 0.62), 0.1, skin)
  elbow = (0.08 + hand.0 * 0.2, hip + 0.16)
  pen.line((0.05, hip + 0.38), elbow, 0.042, skin)
  pen.line(elbow, hand, 0.036, skin)
}

pub fn add_water_pot(edit pen: Sketch, foot: Spot) {
  pen.oval((foot.0, foot.1 + 0.14), (0.18, 0.15), 0xe0a93c)
  pen.block((foot.0, foot.1 + 0.26), 0.09, (0.06, 0.1), 0xc08a2a)
}

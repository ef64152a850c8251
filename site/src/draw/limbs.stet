// The limbs, and the bark that they share with the trunks.
import shading { Quad, Rgb, Rgba, Vec2, clamp, mix, noise, rgb, saturate, sqrt, vec2 }
import ./figure { Piece }
import ./light { Light }

pub fn quad(piece: Piece, light: Light) -> Quad {
  Quad.stroke(piece.from, piece.to, max(piece.from_radius, piece.radius) + light.pixel * 2)
}

pub fn color_at(piece: Piece, at: Vec2, light: Light) -> Rgba {
  span = piece.to - piece.from
  along = saturate((at - piece.from).dot(span) / max(span.length_squared(), 0.000001))
  radius = max(mix(piece.from_radius, piece.radius, along), 0.001)
  outside = (at - piece.from - span * along).length() - radius

  // It's shaded as a cylinder right to its ends, so that no seam shows between two pieces.
  sideways = span.normalize_or_zero().perpendicular()
  across = clamp((at - piece.from).dot(sideways) / radius, -1, 1)
  grain = noise(vec2(across * 3.5 + noise(at * 1.6) * 2.5, (at.x + at.y) * 0.9))

  // Wood that's thinner than a pixel fades, or a rotted limb would leave a hairline.
  coverage = light.coverage(outside) * saturate(radius * 2 / light.pixel)
  bark(sideways * across, grain, piece.dryness, at, light).with_alpha(coverage)
}

// `facing` is the part of the surface's normal that lies in the picture.
pub fn bark(facing: Vec2, grain: F32, dryness: F32, at: Vec2, light: Light) -> Rgb {
  living = rgb(0.15, 0.092, 0.058).mix(rgb(0.33, 0.235, 0.155), grain)
  color = living.mix(rgb(0.42, 0.41, 0.44) * (0.5 + grain * 0.7), dryness)
  roundness = 0.5 + 0.5 * sqrt(saturate(1 - facing.length_squared()))
  dapple = 0.35 + noise(at * vec2(1.1, 1.5) + vec2(light.time * 0.04, 0)) * 1.3
  light.on(color * roundness, saturate(0.32 + facing.dot(light.sunward) * 0.9) * dapple)
}

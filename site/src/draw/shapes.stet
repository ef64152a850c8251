// The few plain shapes that buildings, people, animals and markers are all made of.
import gpu
import graphics { RenderPass }
import shading { Quad, Rgba, Vec2, abs, mix, noise, saturate, vec2 }
import ./light { Light }

// A stroke has round ends, and a slab has square ones. A ring is the outline of an oval.
pub type Form = stroke | slab | oval | ring | glow

// Each form lies along the line from `from` to `to`. `nearness` is the y of the foot of its
// drawing.
pub data Shape {
  form: Form,
  from: Vec2,
  to: Vec2,
  from_radius: F32,
  to_radius: F32,
  color: Rgba,
  nearness: F32,
}

pub fn draw(edit pass: RenderPass, shapes: [Shape], light: Light) {
  pass.draw_quads(
    gpu.Buffer.of(shapes),
    :premultiplied,
    shape => Quad.stroke(
      shape.from,
      shape.to,
      max(shape.from_radius, shape.to_radius) + light.pixel * 3,
    ),
    (pixel, shape) => shape.color_at(pixel.position_2d(), light),
  )
}

fn Shape.color_at(self, at: Vec2, light: Light) -> Rgba {
  // The nudge gives a direction to a shape that has no length.
  span = @to - @from + vec2(0.00001, 0)
  half = span.length() / 2
  (axis, offset) = (span.normalize_or_zero(), at - @from.mix(@to, 0.5))
  place = vec2(offset.dot(axis), offset.cross(axis))
  radius = max(mix(@from_radius, @to_radius, saturate(place.x / half * 0.5 + 0.5)), 0.00001)
  size = vec2(half, radius)
  outside = match @form {
    :stroke => vec2(max(abs(place.x) - half, 0), place.y).length() - radius
    :slab => max(abs(place.x) - half, abs(place.y) - radius)
    :oval => distance_to_oval(place, size)
    :ring => abs(distance_to_oval(place, size)) - max(light.pixel, light.view.size.y / 700)
    :glow => return (
      @color.rgb() * (saturate(1 - (place / size).length()).powi(3) * @color.a)
    ).with_alpha(0)
  }

  weathering = 0.93 + noise(offset * vec2(5, 2.5)) * 0.14
  (@color.rgb() * weathering).opaque() * (@color.a * light.coverage(outside))
}

// This is only exact near the outline, which is where it matters.
fn distance_to_oval(place: Vec2, size: Vec2) -> F32 {
  out = max((place / size).length(), 0.001)
  (out - 1) * out / max((place / (size * size)).length(), 0.001)
}

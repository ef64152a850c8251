// A pen for small drawings. Each is made in its own frame, in meters, with y running up from its
// foot. Colors are written as in CSS.
import graphics { RenderPass }
import shading { Rgb, Vec2, rgb, srgb, vec2, white }
import ./light { Light }
import ./shapes { Form, Shape }

pub type Spot = (F32, F32)

pub type Sketch {
  pub readonly shapes: List<Shape> = [],
  pub readonly light: Light,
  pub opacity: F32 = 1.0,
  origin: Vec2 = Vec2.zero(),
  scale: Vec2 = vec2(1, -1),
  lighting: Rgb = white,
  nearness: F32 = 0.0,
}

pub fn Sketch.new(light: Light) -> Sketch { Sketch { light } }

pub fn draw(edit pass: RenderPass, light: Light, add_shapes: fn(edit Sketch)) {
  var pen = Sketch(light)
  add_shapes(edit pen)
  shapes.draw(edit pass, pen.shapes, light)
}

// Begins a drawing at a place in the picture. A `facing` of -1 mirrors it.
pub fn Sketch.begin(
  edit self,
  origin: Vec2,
  exposure: F32 = 0.7,
  size: F32 = 1.0,
  facing: F32 = 1.0,
) {
  (@origin, @scale, @opacity) = (origin, vec2(size * facing, -size), 1)
  (@lighting, @nearness) = (@light.on(white, exposure), origin.y)
}

// Goes on with the same drawing in another frame, as for a part of it that's off the ground.
pub fn Sketch.move_to(edit self, origin: Vec2, size: F32 = 1.0) {
  (@origin, @scale) = (origin, vec2(size, -size))
}

// Begins a drawing that's just as bright by night.
pub fn Sketch.begin_bright(edit self, origin: Vec2, size: F32 = 1.0) {
  @begin(origin, size: size)
  @lighting = white * 1.7
}

// How brightly the village's lamps are burning, from 0 to 1.
pub fn Sketch.lamps(self) -> F32 { @light.night + @light.dusk.powi(3) * 0.7 }

pub fn Sketch.add_lamplight(edit self, amount: F32) {
  @lighting += rgb(0.9, 0.45, 0.12) * (amount * @lamps())
}

fn Sketch.add(edit self, form: Form, from: Spot, to: Spot, radii: Spot, color: Rgb) {
  if @opacity == 0 { return }
  @shapes.push(Shape {
    form,
    from: @origin + vec2(from.0, from.1) * @scale,
    to: @origin + vec2(to.0, to.1) * @scale,
    from_radius: radii.0 * -@scale.y,
    to_radius: radii.1 * -@scale.y,
    color: color.with_alpha(@opacity),
    nearness: @nearness,
  })
}

pub fn Sketch.line(edit self, from: Spot, to: Spot, radius: F32, color: u32) {
  @taper(from, to, (radius, radius), color)
}

pub fn Sketch.taper(edit self, from: Spot, to: Spot, radii: Spot, color: u32) {
  @add(:stroke, from, to, radii, srgb(color) * @lighting)
}

// An upright block on `foot`, with a half width for its bottom and another for its top.
pub fn Sketch.block(edit self, foot: Spot, height: F32, half_widths: Spot, color: u32) {
  @add(:slab, foot, (foot.0, foot.1 + height), half_widths, srgb(color) * @lighting)
}

pub fn Sketch.box(edit self, foot: Spot, height: F32, half_width: F32, color: u32) {
  @block(foot, height, (half_width, half_width), color)
}

pub fn Sketch.oval(edit self, middle: Spot, radii: Spot, color: u32) {
  @add_round(:oval, middle, radii, srgb(color) * @lighting)
}

pub fn Sketch.dot(edit self, middle: Spot, radius: F32, color: u32) {
  @oval(middle, (radius, radius), color)
}

pub fn Sketch.ring(edit self, middle: Spot, radii: Spot, color: u32) {
  @add_round(:ring, middle, radii, srgb(color) * @lighting)
}

pub fn Sketch.glow(edit self, middle: Spot, radius: F32, color: u32, strength: F32) {
  if strength > 0 {
    @add_round(:glow, middle, (radius, radius), srgb(color) * strength)
  }
}

// A flame that's lit from dusk to dawn.
pub fn Sketch.lamp(edit self, middle: Spot, radius: F32) {
  flicker = @lamps() * (1 + (@light.time * 9 + middle.0 * 50).sin() * 0.08)
  @glow(middle, radius, 0xffa040, flicker * 0.5)
  @glow(middle, radius * 0.05 + 0.1, 0xffd890, flicker * 9)
}

fn Sketch.add_round(edit self, form: Form, middle: Spot, radii: Spot, color: Rgb) {
  (x, y) = middle
  @add(form, (x - radii.0, y), (x + radii.0, y), (radii.1, radii.1), color)
}

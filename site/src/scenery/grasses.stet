// Tufts of grass and wildflowers, which grow larger toward the viewer.
import gpu
import graphics { RenderPass }
import shading { Quad, Rgb, Rgba, Vec2, abs, fract, noise, random, rgb, sin, smoothstep, vec2 }
import ../draw/ground
import ../draw/light { Light }

const tufts_per_meter: F32 = 9.0
const petals: [Rgb; _] = [rgb(1, 0.95, 0.8), rgb(1, 0.62, 0.05), rgb(0.9, 0.25, 0.45)]

// `bloom` is the radius of its flowers, as a share of its height.
data Tuft { foot: Vec2, height: F32, bloom: F32, petal: Rgb, luck: F32 }

pub fn draw(edit pass: RenderPass, light: Light) {
  first = ((light.view.top_left.x - 1) * tufts_per_meter).to_int_clamped()
  count = ((light.view.size.x + 2) * tufts_per_meter).to_int_clamped(0, 4000)
  tufts =
    List.filled_by(count, k => tuft_number(first + k)).filter(tuft => ground.is_grass(tuft.foot))
  pass.draw_quads(
    gpu.Buffer.of(tufts.sorted_by(tuft => tuft.foot.y)),
    :alpha,
    tuft => Quad.square(tuft.foot - vec2(0, tuft.height * 0.65), tuft.height * 0.65),
    (pixel, tuft) => tuft.color_at(pixel.position_2d(), light),
  )
}

fn tuft_number(k: Int) -> Tuft {
  foot = vec2(F32(k) / tufts_per_meter, random(k * 3) * 8 - 1.1)
  (luck, drift) = (random(k * 3 + 1), noise(foot * vec2(0.3, 0.6)))
  Tuft {
    foot,
    height: (0.3 + foot.y * 0.11) * (0.6 + luck * 0.8),
    bloom: if drift > 0.52 { 0.075 } else { 0 },
    petal: petals[(noise(foot * 0.21 + 9) * 2.2 + luck * 0.8).to_int_clamped(0, 2)],
    luck,
  }
}

fn Tuft.color_at(self, at: Vec2, light: Light) -> Rgba? {
  place = (at - @foot) * vec2(1, -1) / @height
  breeze = sin(light.time * 1.4 + @foot.x * 0.7) * 0.08
  var to_blade: F32 = 1, to_flower: F32 = 1
  for k in 0..7 {
    (side, length) = (F32(k) / 3 - 1, 0.5 + fract(@luck * 17 + F32(k) * 0.618) * 0.5)
    lean = side * 0.36 + breeze
    off_blade = abs(place.x - side * 0.1 - lean * place.y * place.y / length)
    to_blade = min(to_blade, max(off_blade - 0.032 * (1 - place.y / length), place.y - length))
    if k % 2 == 1 {
      to_flower = min(to_flower, (place - vec2(side * 0.1 + lean * length, length)).length())
    }
  }

  blade = light.coverage(to_blade * @height) * smoothstep(0, 0.15, place.y)
  flower = if @bloom > 0 { light.coverage((to_flower - @bloom) * @height) } else { 0 }
  if blade + flower == 0 { return none }
  green = rgb(0.025, 0.1, 0.025).mix(rgb(0.2, 0.36, 0.06), place.y * (0.4 + @luck))
  light.on(green.mix(@petal, flower), 0.8).with_alpha(max(blade, flower))
}

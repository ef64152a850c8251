// All that's behind the meadow: the sky, the hills, a line of palms and the paddy fields.
import shading { Rgb, Vec2, abs, exp, floor, fract, noise, rgb, saturate, sin, smoothstep, vec2 }
import ./light { Light, rough }

pub const meadow_edge: F32 = -1.25

pub fn color_at(at: Vec2, light: Light) -> Rgb {
  // Far things change less than near ones when the view zooms or slides.
  scale = 6 + light.view.size.y * 0.66
  (x, up) = ((at.x - light.middle()) / scale, (meadow_edge - at.y) / scale - 0.05)
  (slide, pixel) = (light.middle() / 20, light.pixel / scale)
  if up < 0 { return fields(x, -up / 0.05, slide, light) }

  var color = sky(at, vec2(x + slide * 0.02, up), scale, light)
  if up > 0.32 { return color }

  haze = light.horizon.mix(light.zenith, 0.66)
  for layer in 0..3 {
    near = F32(layer)
    along = (x + slide * (0.04 + near * 0.05)) * (1.9 + near * 0.8)
    ridge =
      rough(vec2(along + 3.3, near * 7 + 0.5)).powi(2) * (0.28 - near * 0.07) + 0.04 - near * 0.012
    folds = rough(vec2(along * 7 + up * 16, up * 22 + near))
    hill = haze.mix(light.on(rgb(0.07, 0.17, 0.2), 0.1 + folds * 0.9), 0.26 + near * 0.22)
    mist = smoothstep(ridge, -0.05, up) * 0.34
    color = color.mix(hill.mix(light.horizon, mist), saturate((ridge - up) / pixel))
  }

  woods = light.on(rgb(0.05, 0.15, 0.08), 0.25 + up * 7).mix(haze, 0.2)
  color.mix(woods, saturate(0.5 - distance_to_woods(vec2(x + slide * 0.3, up)) / pixel))
}

fn sky(at: Vec2, place: Vec2, scale: F32, light: Light) -> Rgb {
  from_sun = (at - light.sun_at) / scale
  glow = light.sun * (exp(from_sun.length() * -4.5) * 0.3 + exp(from_sun.length() * -20) * 0.8)
  craters = 1 - light.night * smoothstep(0.4, 0.7, rough(from_sun * 70)) * 0.45
  disc =
    (light.sun * 2.2 + rgb(0.9, 0.8, 0.5)) * smoothstep(0.03, 0.028, from_sun.length()) * craters
  clear = light.zenith.mix(light.horizon, exp(place.y * -4.2))
    + glow
    + (disc + stars(place, light)) * (1 - light.rain)

  // A cloud is bright on the side where it thins out toward the sun.
  drift = vec2(place.x * 2.2 + light.time * 0.012, place.y * 7.5)
  density = cloud(drift)
  lit = saturate(0.55 + (density - cloud(drift + vec2(light.sunward.x * 0.06, 0.16))) * 5)
  color = light.horizon.mix(light.zenith, 0.42) * 0.85
    + light.sun * (lit * 0.9 * (1 - light.night * 0.7))
    + glow
  cover = smoothstep(0.56, 0.66, density + light.rain * 0.2) * smoothstep(0.06, 0.24, place.y)
  with_rainbow(clear.mix(color, cover * 0.92), place, light)
}

fn with_rainbow(color: Rgb, place: Vec2, light: Light) -> Rgb {
  band = ((place - vec2(-0.25, -0.1)).length() - 0.66) / 0.035
  hue = rgb(
    smoothstep(-0.1, 0.5, band),
    smoothstep(0.8, 0.1, abs(band)),
    smoothstep(0.1, -0.5, band),
  )
  color.mix(hue * 1.8, smoothstep(1, 0.5, abs(band)) * light.rainbow * 0.3)
}

fn cloud(at: Vec2) -> F32 { rough(at) * 0.88 + rough(at * vec2(9, 5)) * 0.12 }

fn stars(place: Vec2, light: Light) -> Rgb {
  cell = (place * 46).map(floor)
  luck = noise(cell * 7)
  offset = (place * 46).map(fract) - vec2(noise(cell * 3), noise(cell * 5)) * 0.8 - 0.1
  twinkle = 0.75 + 0.25 * sin(light.time * 2 + luck * 90)
  rgb(1, 1, 1.2) * (smoothstep(0.08, 0.02, offset.length()) * luck.powi(5) * twinkle * light.night)
}

fn distance_to_woods(place: Vec2) -> F32 {
  crowns = noise(vec2(place.x * 9, 0.5)) * 0.022 + rough(place * vec2(60, 50)) * 0.016
  cell = floor(place.x * 13)
  if noise(vec2(cell * 5, 3)) < 0.55 { return place.y - crowns }

  // A palm leans a little, and its fronds droop from the top of its trunk.
  height = 0.045 + noise(vec2(cell * 3, 9)) * 0.035
  lean = (noise(vec2(cell * 7, 1)) - 0.5) * 3.5
  x = (fract(place.x * 13) - 0.5) / 13 - lean * place.y * place.y
  trunk = max(abs(x) - 0.0011, place.y - height)
  from_top = vec2(x, place.y - height + x * x * 22)
  fronds = from_top.length() - 0.023 * (1 - abs(sin(from_top.x.atan2(from_top.y) * 4.5)) * 0.85)
  min(place.y - crowns, min(trunk, fronds * 0.4))
}

// `near` runs from 0 at the horizon to 1 at the meadow.
fn fields(x: F32, near: F32, slide: F32, light: Light) -> Rgb {
  depth = 1 / (0.3 + near * 0.55)
  row = depth * 2.4 + noise(vec2((x * depth + slide) * 1.5, 4)) * 0.6
  plot = vec2((x * depth + slide) * 1.7 + floor(row) * 0.37, row)
  crop = rgb(0.16, 0.34, 0.05).mix(rgb(0.62, 0.5, 0.07), noise(plot.map(floor) * 3).powi(2))
  bank = max(smoothstep(0.16, 0.04, fract(plot.y)), smoothstep(0.02, 0.005, fract(plot.x)))
  haze = 0.26 - near * 0.16 + light.night * 0.3
  light.on(crop.mix(rgb(0.1, 0.19, 0.05), bank * 0.6), 0.75).mix(light.horizon * 0.7, haze)
}

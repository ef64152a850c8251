// The light at one moment. Everything is colored by it, which makes the parts look like one place.
import math { pi }
import shading { Camera2d, Rgb, Vec2, cos, noise, rgb, saturate, sin, smoothstep, vec2 }
import ../life/grove { ticks_per_second }
import ../life/weather

const day_seconds = 150.0

// The sun is up for this much of each day.
const daytime: F32 = 0.76

// `pixel` is the size of one pixel in meters. `night`, `dusk`, `rain` and `rainbow` run from 0
// to 1. At night, `sun` and `sun_at` describe the moon.
pub data Light {
  time: F32,
  view: Camera2d,
  pixel: F32,
  night: F32,
  dusk: F32,
  sun_at: Vec2,
  sunward: Vec2,
  sun: Rgb,
  ambient: Rgb,
  zenith: Rgb,
  horizon: Rgb,
  rain: F32 = 0.0,
  rainbow: F32 = 0.0,
}

pub fn Light.new(seconds: F64, view: Camera2d, pixel: F32) -> Light {
  fair = in_fair_weather(seconds, view, pixel)
  ticks = seconds * F64(ticks_per_second)
  progress = (F32(weather.since_rain_began(ticks.to_int_clamped())) + F32(ticks.floor_mod(1.0)))
    / F32(weather.length)
  rain = smoothstep(0, 0.12, progress) * smoothstep(1, 0.85, progress)
  overcast = rgb(0.2, 0.27, 0.34) * (1 - fair.night * 0.88)
  Light {
    ..fair,
    rain,
    rainbow: smoothstep(0.85, 1.05, progress) * smoothstep(1.9, 1.4, progress) * (1 - fair.night),
    sun: fair.sun.mix(overcast * 1.2, rain * 0.85),
    zenith: fair.zenith.mix(overcast * 0.6, rain * 0.9),
    horizon: fair.horizon.mix(overcast * 1.7, rain * 0.8),
  }
}

fn in_fair_weather(seconds: F64, view: Camera2d, pixel: F32) -> Light {
  hour = F32((seconds / day_seconds + 0.1).floor_mod(1.0))
  is_day = hour < daytime
  arc = pi * (if is_day { hour / daytime } else { (hour - daytime) / (1 - daytime) })
  (day, night) = if is_day {
    (smoothstep(0.08, 0.62, sin(arc)), F32(0.0))
  } else {
    (F32(0.0), smoothstep(0.0, 0.5, sin(arc)))
  }

  // The sun sets in the west just as the moon rises in the east, so the light swings round
  // while both are behind the hills.
  slant = cos(arc) * smoothstep(0.0, 0.15, sin(arc))
  across = view.top_left.x + view.size.x * (0.5 + cos(arc) * 0.4)
  Light {
    time: F32(seconds.floor_mod(3600.0)),
    view,
    pixel,
    night,
    dusk: 1 - day - night,
    sun_at: vec2(across, view.top_left.y * (0.06 + 0.84 * saturate(sin(arc)).pow(0.7))),
    sunward: vec2(slant, -0.9).normalize_or_zero(),
    sun: rgb(1.25, 0.56, 0.22).mix(rgb(1.2, 1.06, 0.76), day).mix(rgb(0.13, 0.2, 0.36), night),
    ambient: rgb(0.32, 0.25, 0.34).mix(rgb(0.33, 0.43, 0.5), day).mix(rgb(0.05, 0.085, 0.2), night),
    zenith: rgb(0.13, 0.16, 0.38)
      .mix(rgb(0.07, 0.38, 0.85), day)
      .mix(rgb(0.004, 0.01, 0.04), night),
    horizon: rgb(1.9, 0.62, 0.17).mix(rgb(1.2, 1.2, 0.85), day).mix(rgb(0.035, 0.065, 0.15), night),
  }
}

// How a surface of this color looks when `exposure` of the sun reaches it.
pub fn Light.on(self, color: Rgb, exposure: F32) -> Rgb { color * (@ambient + @sun * exposure) }

// How much of a pixel a shape covers, if the pixel is this far outside it.
pub fn Light.coverage(self, outside: F32) -> F32 { saturate(0.5 - outside / @pixel) }

pub fn Light.middle(self) -> F32 { @view.top_left.x + @view.size.x / 2 }

// Whether the window shows any of the land within `margin` of x.
pub fn Light.shows(self, x: F32, margin: F32) -> Bool {
  (x - @middle()).abs() < @view.size.x / 2 + margin
}

// Noise at three scales, from 0 to 1. Each is turned a little, which hides the noise's grid.
pub fn rough(at: Vec2) -> F32 {
  noise(at) * 0.58
    + noise(at.rotate(vec2(1.7, 1.2))) * 0.28
    + noise(at.rotate(vec2(2.1, -4.3))) * 0.14
}

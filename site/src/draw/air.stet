// What's in the air between the viewer and the grove: shafts of sunlight, and rain.
import shading { Rgb, Vec2, abs, black, floor, fract, noise, rgb, smoothstep, vec2 }
import ./light { Light }
import ./silhouette { Silhouette }

// The light to add to the picture.
pub fn glow_at(at: Vec2, tree: Silhouette, light: Light) -> Rgb {
  sunbeams(at, tree, light) + (if light.rain > 0 { rain(at, light) } else { black })
}

// The beams only show against shade, so they need a canopy above them.
fn sunbeams(at: Vec2, tree: Silhouette, light: Light) -> Rgb {
  entry = at.x + light.sunward.x * (at.y + 7) * 0.9
  beam = noise(vec2(entry * 0.9, light.time * 0.07))
    * (0.6 + noise(vec2(entry * 3.5, light.time * 0.2)) * 0.5)
  canopy = 0.25 * (
    tree.at(entry - 0.7, 7).a + tree.at(entry - 0.2, 8).a + tree.at(entry + 0.2, 7.4).a
      + tree.at(entry + 0.7, 8.4).a
  )
  height = smoothstep(-8, -4.5, at.y) * smoothstep(1.5, -3.5, at.y)
  light.sun * rgb(0.22, 0.19, 0.11)
    * (smoothstep(0.42, 0.9, beam) * canopy * height * (1 - light.rain))
}

fn rain(at: Vec2, light: Light) -> Rgb {
  place = at / light.view.size.y
  column = (place.x + place.y * 0.16) * 90
  fall = fract(place.y * 3 - light.time * 3.4 + noise(vec2(floor(column) * 3, 0)) * 37)
  streak = smoothstep(0.14, 0.03, abs(fract(column) - 0.5)) * smoothstep(0.8, 1, fall)
  light.ambient * (light.rain * (0.04 + streak * 0.7))
}

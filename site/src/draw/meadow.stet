// The ground that the banyan stands on, seen from a little above.
import shading { Rgb, Vec2, noise, rgb, smoothstep, vec2 }
import ./backdrop { meadow_edge }
import ./light { Light, rough }

pub fn color_at(at: Vec2, light: Light) -> Rgb {
  edge = meadow_edge - noise(vec2(at.x * 0.35, 2)) * 0.16 - noise(vec2(at.x * 13, 5)) * 0.06
  coverage = light.coverage(edge - at.y)
  if coverage == 0 { return backdrop.color_at(at, light) }

  near = light.on(grass(at), 0.8)
  if coverage == 1 { near } else { backdrop.color_at(at, light).mix(near, coverage) }
}

fn grass(at: Vec2) -> Rgb {
  dryness = smoothstep(0.25, 1.05, rough(at * vec2(0.22, 1.3)))
  blades = noise(vec2(at.x * 26 + noise(at * 3) * 3, at.y * 9))
  color = rgb(0.12, 0.25, 0.05).mix(rgb(0.33, 0.37, 0.09), dryness) * (0.9 + blades * 0.2)
  color.mix(rgb(0.03, 0.1, 0.03), smoothstep(-0.5, 6, at.y) * 0.8)
}

// A small picture of the tree by itself, from which its shadow and its reflection are made. It
// takes in the whole height of the tree, however little of that the window shows.
import graphics { Frame, Texture }
import shading { Camera2d, Rgb, Rgba, Vec2, noise, rgb, smoothstep, transparent, vec2, white }
import ./backdrop { meadow_edge }
import ./banyan { Banyan }
import ./light { Light, rough }

pub type Silhouette { texture: Texture, view: Camera2d }

pub fn Silhouette.of(edit frame: Frame, tree: Banyan, light: Light) -> Silhouette {
  view = Camera2d {
    top_left: vec2(light.view.top_left.x - 5, -15.5),
    size: vec2(light.view.size.x + 10, 16),
  }

  texture = frame.render_to_texture(512, 128, transparent, (edit pass) => {
    pass.camera = view
    tree.draw(edit pass, Light { ..light, pixel: view.size.x / 512 })
  })

  Silhouette { texture, view }
}

// The color is premultiplied by its alpha.
pub fn Silhouette.at(self, x: F32, height: F32) -> Rgba {
  @texture.sample((vec2(x, -height) - @view.top_left) / @view.size)
}

// What the tree's shade multiplies the ground's color by. The canopy shades what's under it, and
// the sun behind throws the trunks' shadows toward the viewer.
pub fn Silhouette.shade_at(self, at: Vec2, light: Light) -> Rgb {
  overhead =
    max(@blurred(at.x + light.sunward.x, 5 + at.y.abs() * 3), @blurred(at.x, 8.5 + at.y.abs() * 3))
  height = max(at.y, 0) * 4.2
  thrown = @blurred(at.x + light.sunward.x * height * 0.5, height) * smoothstep(0, 0.25, at.y)
  flecks = smoothstep(0.56, 0.8, rough(at * vec2(1.8, 6.5) + noise(at + light.time * 0.5) * 0.4))
  shade = max(overhead, thrown) * (1 - flecks * 0.75) * smoothstep(0, 0.5, at.y - meadow_edge)
  white.mix(rgb(0.27, 0.34, 0.72), shade * (1 - max(light.night, light.rain) * 0.5))
}

fn Silhouette.blurred(self, x: F32, height: F32) -> F32 {
  (@at(x - 0.05, height - 0.15).a + @at(x, height).a + @at(x + 0.05, height + 0.15).a) / 3
}

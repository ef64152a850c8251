// Draws one frame, from far to near.
import browser
import graphics { Frame }
import shading { Camera2d, Rgb, Vec2, black, exp, transparent, vec2 }
import ../scenery/buildings
import ../world { World }
import ./banyan { Banyan }
import ./ground
import ./light { Light }
import ./meadow
import ./shapes
import ./silhouette { Silhouette }
import ./sketch { Sketch }

pub fn draw(canvas: HTMLCanvasElement, world: World) {
  view = world.camera.view()
  var frame = Frame(canvas)
  light = Light(world.seconds, view, view.size.y / F32(frame.height))
  tree = Banyan(world.grove, world.ticks(), light)
  outline = Silhouette.of(edit frame, tree, light)
  var village = Sketch(light)
  buildings.add_all(edit village, world.grove.crown.sky)
  picture = frame.render_to_texture(frame.width, frame.height, transparent, (edit pass) => {
    pass.camera = view
    pass.fill(pixel => meadow.color_at(pixel.position_2d(), light))
    ground.draw(edit pass, outline, light)
    shapes.draw(edit pass, village.shapes, light)
    tree.draw(edit pass, light)
  })

  frame.render_to_screen(black, (edit pass) => {
    pass.fill(pixel => develop(pixel.sample(picture, pixel.uv).rgb(), pixel.uv))
  })
}

// Darkens the corners, and lets bright colors fade gently to white.
fn develop(color: Rgb, uv: Vec2) -> Rgb {
  vignette = 1.55 - (uv - vec2(0.5, 0.45)).length_squared() * 0.7
  (color * vignette).map(amount => max(1 - exp(-amount), 0).pow(1.12))
}

// Draws one frame, from far to near.
import browser
import graphics { Frame, RenderPass }
import shading { Rgb, Vec2, black, exp, transparent, vec2 }
import ../scenery/animals
import ../scenery/buildings
import ../scenery/canopy_life
import ../scenery/grasses
import ../scenery/pond_life
import ../scenery/villagers
import ../world { World }
import ./air
import ./banyan { Banyan }
import ./collapse
import ./debris { Debris }
import ./ground
import ./lenses
import ./light { Light }
import ./markers
import ./meadow
import ./shapes { Shape }
import ./silhouette { Silhouette }
import ./sketch { Sketch }

pub fn draw(canvas: HTMLCanvasElement, world: World, falling: [Debris]) {
  var frame = Frame(canvas)
  view = world.camera.view()
  light = Light(world.seconds, view, view.size.y / F32(frame.height))
  var tree = Banyan(world.grove, world.ticks(), light)
  for wood in falling { tree.add_falling(wood) }
  outline = Silhouette.of(edit frame, tree, light)
  picture = frame.render_to_texture(frame.width, frame.height, transparent, (edit pass) => {
    pass.camera = view
    draw_layers(edit pass, world, tree, outline, light)
    draw_overlays(edit pass, world, light)
  })

  frame.render_to_screen(black, (edit pass) => {
    pass.fill(pixel => develop(pixel.sample(picture, pixel.uv).rgb(), pixel.uv))
  })
}

fn draw_layers(
  edit pass: RenderPass,
  world: World,
  tree: Banyan,
  outline: Silhouette,
  light: Light,
) {
  pass.fill(pixel => meadow.color_at(pixel.position_2d(), light))
  ground.draw_paths(edit pass, light)
  grasses.draw(edit pass, light)
  ground.draw_shade(edit pass, outline, light)
  ground.draw_ponds(edit pass, outline, light)

  village = sketch_village(world, light)
  behind_trunks = village.partition_point(shape => shape.nearness < 0.35)
  shapes.draw(edit pass, village[..behind_trunks], light)
  tree.draw(edit pass, light)
  shapes.draw(edit pass, village[behind_trunks..], light)
  sketch.draw(edit pass, light, (edit pen) => {
    canopy_life.add_all(edit pen, world.grove)
    collapse.add_signs(edit pen, world.ticks())
  })

  pass.fill_with_alpha(:add, pixel => air.glow_at(pixel.position_2d(), outline, light).opaque())
}

fn draw_overlays(edit pass: RenderPass, world: World, light: Light) {
  sketch.draw(edit pass, light, (edit pen) => {
    if world.settings.lens is some(lens) { lenses.add(edit pen, lens, world.grove) }
    markers.add_waiting_tips(edit pen, world.grove)
    if world.plan() is some(plan) { markers.add_plan(edit pen, world.grove, plan) }
    if world.aim() is some(aim) {
      markers.add_aim(edit pen, aim, world.grove.roots.ready() > 0)
    }
  })
}

// All that stands on the ground, from far to near.
fn sketch_village(world: World, light: Light) -> List<Shape> {
  var pen = Sketch(light)
  buildings.add_all(edit pen, world.grove.crown.sky)
  pond_life.add_all(edit pen, world.grove.crown.sky)
  villagers.add_all(edit pen, world.grove)
  animals.add_all(edit pen, world.grove)
  pen.shapes.sorted_by(shape => shape.nearness)
}

// Darkens the corners, and lets bright colors fade gently to white.
fn develop(color: Rgb, uv: Vec2) -> Rgb {
  vignette = 1.55 - (uv - vec2(0.5, 0.45)).length_squared() * 0.7
  (color * vignette).map(amount => max(1 - exp(-amount), 0).pow(1.12))
}

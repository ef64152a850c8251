// The page's state, and all that a person can do to it.
import browser
import graphics
import shading { Vec2 }
import extra/gestures { Motion }
import ../draw/scene
import ../world as worlds { World }

var world = World(1)

pub fn show_frame(canvas: HTMLCanvasElement, seconds: F64) {
  graphics.resize_to_display(canvas, most_pixels: 3_000_000)
  @world.camera.resize(F32(max(canvas.width, 1)) / F32(max(canvas.height, 1)))
  @world.advance(seconds)
  scene.draw(canvas, @world)
}

// `width` is the window's, in the same pixels as the motion.
pub fn pan(motion: Motion, width: F64) {
  @world.camera.drag(F32((motion.x - motion.dx) / width), F32(motion.x / width), F32(motion.scale))
}

// `at` runs from (0, 0) to (1, 1) across the window.
pub fn point(at: Vec2?) { @world.pointer = at }

pub fn drop_root() { @world.drop_root() }

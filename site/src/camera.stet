// The part of the world that the window shows. Places in the picture are in meters, with y running
// down from the line that the trunks stand on.
import shading { Camera2d, Vec2, vec2 }

// `x` is the middle of the view, and `height` is how much of the world fits from top to bottom.
pub type Camera { pub readonly x: F32 = 1.5, pub readonly height: F32 = 14.0, aspect: F32 = 1.6 }

pub fn Camera.new() -> Camera { Camera {} }

// `aspect` is the window's width over its height.
pub fn Camera.resize(edit self, aspect: F32) { @aspect = aspect }

pub fn Camera.view(self) -> Camera2d {
  size = vec2(@height * @aspect, @height)
  foreground = min(@height * 0.28, 2.2 + @height * 0.15)
  Camera2d { top_left: vec2(@x - size.x / 2, foreground - @height), size }
}

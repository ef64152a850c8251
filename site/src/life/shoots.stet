// The growing tips, and where each would like to go next. Whether it may is up to the Tree.
import shading { noise, random, saturate, vec2 }
import ../rules/land
import ../rules/wood { Point }
import ./sky { Sky }

pub const step_length: F32 = 44.0

// The stem becomes the first trunk. A leader walks outward, low and level, and branches fill the
// canopy above it.
pub type Habit = stem | leader | branch

// In radians from straight up, and positive to the east.
pub type Heading = F32 where it.is_finite()

// `needs` is the overhang that its last step was refused for, or 0 if it wasn't.
pub data Shoot { tip: Size, habit: Habit, heading: Heading, progress: Size = 0, needs: Size = 0 }

pub fn step_from(at: Point, heading: F32, steps: F32 = 1.0) -> Point {
  (east, up) = (heading.sin() * step_length * steps, heading.cos() * step_length * steps)
  Point {
    x: (F32(at.x) + east).round().to_int_clamped(-land.edge, land.edge),
    height: (F32(at.height) + up).round().to_int_clamped(0, wood.top),
  }
}

// Bends toward the most open sky, but never far from the way that it's going or from its habit.
pub fn Shoot.choose_heading(self, at: Point, sky: Sky, seed: Int) -> F32 {
  whim = random(seed + @tip) - 0.5
  if @habit == :stem { return whim * 0.24 }

  (preferred, resolve) = if @habit == :leader {
    (leader_heading(at, @heading.sign(), seed), F32(7.0))
  } else {
    (@heading.sign() * 0.85, F32(0.7))
  }

  turns: [F32; _] = [0.0, -0.15, 0.15, -0.3, 0.3]
  turns.map(turn => @heading + turn + whim * 0.4).min_by(heading => {
    ahead = step_from(at, heading, 2.5)
    patch = sky.at(ahead.x, ahead.height)
    patch.crowding + patch.shade * 0.06 + (heading - preferred).powi(2) * resolve
  }) else @heading
}

// A leader rises and dips as it goes, but stays well above the roofs.
fn leader_heading(at: Point, side: F32, seed: Int) -> F32 {
  cruising = 440.0 + noise(vec2(F32(at.x) / 380.0, random(seed) * 90.0)).powi(2) * 400.0
  gnarl = (F32(at.x) / 48.0 + cruising / 25.0).sin() * 0.3
  side * (F32(150.0).atan2(cruising - F32(at.height)) + gnarl).clamp(0.7, 2.3)
}

// The canopy is a lumpy dome over the whole grove, which stretches from `west` to `east`.
pub fn ceiling(x: Int, west: Int, east: Int, seed: Int) -> Int {
  inside = saturate(F32(min(x - west, east - x) + 60) / 1500.0)
  lump = noise(vec2(F32(x) / 420.0, random(seed + 1) * 90.0))
  (520.0 + inside.sqrt() * (480.0 + lump * 330.0)).to_int_clamped()
}

pub fn has_room(at: Point, heading: F32, sky: Sky, most_crowding: F32) -> Bool {
  ahead = step_from(at, heading, 2.0)
  sky.at(ahead.x, ahead.height).crowding <= most_crowding
}

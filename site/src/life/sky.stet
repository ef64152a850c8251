// A map of how much of the sky the tree has filled, by which shoots find the open parts.
import ../rules/land { Place }
import ../rules/wood { Height, Joint, Point }

const cell_size = 25
const columns = 2 * land.edge / cell_size + 2
const rows = wood.top / cell_size + 1

// Wood is felt this many cells away.
const radius = 5

// `crowding` counts the joints nearby, and `shade` those overhead. Nearer ones count for more.
pub data Patch { crowding: F32 = 0.0, shade: F32 = 0.0 }
pub Patch is vector

pub type Sky { patches: List<Patch> }

pub fn Sky.around(joints: [Joint]) -> Sky {
  var sky = Sky { patches: List.filled(columns * rows, Patch {}) }
  for joint in joints {
    if joint.is_standing() { sky.add(joint.at) }
  }

  sky
}

// It blends two columns, or a shoot couldn't feel the difference that a small turn makes.
pub fn Sky.at(self, x: Place, height: Height) -> Patch {
  index = (x + land.edge) / cell_size * rows + height / cell_size
  (left, right) = (@patches[index], @patches[index + rows])
  left + (right - left) * (F32((x + land.edge) % cell_size) / F32(cell_size))
}

// The share of the sun that reaches something on the ground, this many meters east.
pub fn Sky.sun_on_ground(self, meters: F32) -> F32 {
  0.3 + 0.45 / (1 + @at((meters * 100).to_int_clamped(-land.edge, land.edge), 0).shade * 0.2)
}

pub fn Sky.add(edit self, at: Point) {
  (middle, level) = ((at.x + land.edge + cell_size / 2) / cell_size, at.height / cell_size)
  for column in max(middle - radius, 0)..min(middle + radius + 1, columns) {
    for row in 0..min(level + radius + 1, rows) {
      edit patch = @patches[column * rows + row]
      patch.crowding += nearness(column - middle, row - level)
      if row < level { patch.shade += nearness(column - middle, 0) }
    }
  }
}

fn nearness(across: Int, up: Int) -> F32 {
  max(1.0 - F32(across).hypot(F32(up)) / F32(radius), 0.0)
}

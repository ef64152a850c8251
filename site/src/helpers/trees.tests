// Trees for the tests of the rules.
import ../rules/wood { Joint, Point, Root, State }

pub type Sideways = Int where -120 <= it <= 120
pub data Piece { parent: u8, sideways: Sideways, state: State, root: Root }

// A tree of any shape, with any mix of trunks, hanging roots and dead wood.
pub fn assemble(pieces: [Piece]) -> List<Joint> {
  var joints: List<Joint> = [Joint { at: Point { x: 0, height: 0 }, parent: 0, root: :trunk(60) }]
  for piece in pieces[..min(pieces.size, 40)] {
    parent = joints.size - 1 - Int(piece.parent) % joints.size
    at = Point { x: joints[parent].at.x + piece.sideways, height: 400 }
    joints.push(Joint { at, parent, state: piece.state, root: piece.root })
  }

  joints
}

// A level limb with a joint every meter, and these roots under them.
pub fn level_limb(roots: [Root]) -> List<Joint> {
  List.filled_by(roots.size, id => Joint {
    at: Point { x: id * 100, height: 400 },
    parent: max(id - 1, 0),
    root: roots[id],
  })
}

pub fn neighbors(joints: [Joint], id: Int) -> List<Int> {
  List
    .filled_by(joints.size, other => Int(other))
    .filter(other => other != id and (joints[other].parent == id or joints[id].parent == other))
}

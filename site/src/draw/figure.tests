import ../helpers/groves { any_choice, tend, tend_to }
import ../life/last_cut

// The pieces that are drawn, apart from the losses.
fn drawn(grove: Grove, losses: [Bool]) -> List<Piece> {
  all = pieces(grove, F64(grove.now), 7)
  List
    .filled_by(all.size, id => id)
    .filter(id => all[id].radius > 0 and losses.get(id) != true)
    .map(id => all[id])
}

// In year 111, the wood that fell with the first trunk still lies on the ground.
test "a cut takes its wood out of the picture, and the rest keeps its place and its shape" {
  set_time_limit(2m)
  (seed, year) = (each(1, 2, 3), each(8, 40, 100, 111))
  var grove = Grove(seed)
  tend_to(edit grove, year)
  for k in 0..30 {
    for _ in 0..k % 4 * 3 { grove.tick() }

    // A seedling that has been cut bare takes a while to sprout.
    while any_choice(grove, 0) is none { grove.tick() }
    cut = any_choice(grove, k * k * 7 % 97 + 3) else panic("there's nothing to cut")
    before = drawn(grove, grove.tree.losses(cut))
    grove.cut(cut)
    expect_alike(drawn(grove, []), before)
  }
}

fn expect_alike(after: [Piece], before: [Piece]) {
  expect after.size == before.size
  for n, piece in after {
    was = before[n]
    expect piece.id == was.id and (piece.mass - was.mass).abs() < 0.01
    expect (piece.from - was.from).length() < 0.001 and (piece.to - was.to).length() < 0.001
    expect (piece.radius - was.radius).abs() < 0.001
    expect (piece.from_radius - was.from_radius).abs() < 0.001
  }
}

// A root that's dropped in between changes no wood, but the grove then has to be mended.
test "wood that's put back looks as it did, and what has grown since doesn't move or change" {
  set_time_limit(2m)
  (seed, year) = (each(1, 2), each(12, 40, 100, 111))
  var grove = Grove(seed)
  tend_to(edit grove, year)
  for k in 0..12 {
    cut = any_choice(grove, k * k * 7 % 97 + 3) else panic("there's nothing to cut")
    uncut = drawn(grove, [])
    last = last_cut.make(edit grove, cut)
    if k % 2 == 0 {
      _ = grove.drop_root(grove.tree.joints.size - 1)
      grove.undo_cut(last)
      expect_alike(drawn(grove, []), uncut)
      continue
    }

    tend(edit grove, 25)
    before = pieces(grove, F64(grove.now), 7)[last.left.size..].list()
    numbers = grove.undo_cut(last)
    after = pieces(grove, F64(grove.now), 7)
    for n, was in before {
      piece = after[numbers.old_ids[last.left.size + n]]
      expect (piece.id, piece.from, piece.to, piece.mass) == (was.id, was.from, was.to, was.mass)
      expect (piece.radius - was.radius).abs() < 0.001
    }
  }
}

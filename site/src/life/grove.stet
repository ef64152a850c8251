// The life of one banyan, a tick at a time. It's the same for the same seed and the same choices.
import ../rules/tree { Tree }
import ../rules/water { Flow }
import ../rules/wood { Point }
import ./crown { Crown }
import ./roots { Roots }

pub const ticks_per_second = 10
pub const ticks_per_year = 20

// What has happened to a joint. Times are in ticks.
pub data History { born: Int }

pub type Event = root(roots.Outcome)

pub type Grove {
  pub readonly tree: Tree,
  pub readonly crown: Crown,
  pub readonly roots: Roots = Roots(),
  pub readonly flow: Flow,
  pub readonly histories: List<History>,
  pub readonly now: Int = 0,
}

// A seedling, with its first few leaves.
pub fn Grove.new(seed: Int) -> Grove {
  seedling = Tree()
  flow = water.flow(seedling.joints, false)
  var grove = Grove { tree: seedling, crown: Crown(seed), flow, histories: [History { born: 0 }] }
  for _ in 0..ticks_per_year { grove.tick() }
  grove
}

pub fn Grove.year(self) -> Int { @now / ticks_per_year }

pub fn Grove.straining_tips(self) -> List<Point> {
  @crown.straining(@tree).map(tip => @tree.joints[tip].at)
}

// Returns false if the joint can't have a root, or if too many are hanging already.
pub fn Grove.drop_root(edit self, joint: Size) -> Bool { @roots.drop(edit @tree, joint) }

pub fn Grove.tick(edit self) -> ignorable List<Event> {
  @now += 1
  events = @roots.lower(edit @tree).map(outcome => Event.root(outcome))
  @tree.thicken(roots.gains(@tree, @crown.straining(@tree)))
  @crown.grow(edit @tree, @flow.shares)
  @histories.grow_to(@tree.joints.size, History { born: @now })

  // This comes last, so that the flow always describes the tree as it stands.
  @flow = water.flow(@tree.joints, false)
  events
}

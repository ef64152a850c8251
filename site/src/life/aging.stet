// The first trunk's old age, and what becomes of the limbs that depend on it.
import ../rules/tree { Tree }
import ./crown { stem_top }

pub const ailing_year = 75
pub const death_year = 95
pub const fall_year = 110

// A dead trunk gives no water, but bears its limbs until it falls.
pub type Stage = thriving | ailing | dead | fallen

pub fn stage_in(year: Int) -> Stage {
  if year >= fall_year { return :fallen }
  if year >= death_year { return :dead }
  if year >= ailing_year { :ailing } else { :thriving }
}

pub fn enter(stage: Stage, edit tree: Tree) {
  match stage {
    :thriving | :ailing => {}
    :dead => for id in 0..=stem_top { tree.kill(id) }
    :fallen => tree.drop_dead_wood()
  }
}

// For each joint, whether it would be lost if the first trunk fell today.
pub fn forecast(tree: Tree) -> List<Bool> {
  var future = copy tree
  enter(:dead, edit future)
  enter(:fallen, edit future)
  future.joints.map(joint => not joint.is_standing())
}

// What's remembered of the last cut, and what it gives back to a grove that has lived on since.
// Joints go by the numbers that they had before the cut, and those that are newer come after them.
import ../rules/cuts { Cut }
import ../rules/numbering { Numbering }
import ../rules/wood { Joint, Root }
import ./aging { Stage }
import ./crown { stem_top }
import ./grove { Grove, History, ticks_per_year }
import ./looks { Look }
import ./pruning { Plan, is_choice }

// A cut can be put back until this many years have passed.
pub const years_to_put_back = 10

// `left` is the wood just after the cut, which gave it its new `numbers`.
pub type LastCut {
  pub readonly before: Grove,
  pub readonly plan: Plan,
  pub readonly numbers: Numbering,
  pub readonly left: List<Joint>,
}

// Makes a cut, and remembers it.
pub fn make(edit grove: Grove, cut: Cut) -> LastCut {
  require is_choice(grove.tree.joints, cut)

  before = copy grove
  numbers = grove.cut(cut)
  LastCut { plan: pruning.plan(before.tree, cut), before, numbers, left: grove.tree.joints }
}

pub fn LastCut.is_recent(self, now: Size) -> Bool {
  now - @before.now < years_to_put_back * ticks_per_year
}

// Whether no time has passed since the cut, and no root has been dropped.
pub fn LastCut.is_all_that_happened(self, grove: Grove) -> Bool {
  grove.now == @before.now and grove.tree.joints == @left
}

// Whether the first trunk has fallen since the cut.
pub fn LastCut.spans_the_fall(self, stage: Stage) -> Bool {
  stage == :fallen and @before.stage() != :fallen
}

// For each joint, whether it gets back the wood or the pillar that the cut took. Dead wood doesn't
// if it would have fallen since.
pub fn LastCut.returning(self, stage: Stage) -> List<Bool> {
  joints = @before.tree.joints
  List.filled_by(joints.size, id => {
    is_taken = @plan.losses[id] or (id == @plan.cut.id and joints[id].has_trunk())
    is_taken and id > stem_top and (joints[id].is_living() or not @spans_the_fall(stage))
  })
}

// Today's joints, with all that's returning, whether or not a trunk can still bear it.
pub fn LastCut.mended(self, today: [Joint], numbers: Numbering, returning: [Bool]) -> List<Joint> {
  List.filled_by(numbers.new_ids.size, id => {
    joint = if numbers.new_ids[id] is some(new) {
      numbers.moved_back(today[new])
    } else {
      Joint { ..@before.tree.joints[id], state: :fallen, root: :bare }
    }

    if returning.get(id) == true { returned(@before.tree.joints[id], joint) } else { joint }
  })
}

// A pillar needs its joint, so that comes back too, even if it has died or fallen since.
fn returned(was: Joint, joint: Joint) -> Joint {
  Joint {
    ..was,
    state: if joint.is_living() { :living } else { was.state },
    root: if is_stouter(was.root, joint.root) { was.root } else { joint.root },
  }
}

fn is_stouter(root: Root, other: Root) -> Bool {
  :trunk(girth) = root else return false
  other is not :trunk(others) or girth > others
}

// The histories of the `mended` joints. Each keeps its look, and any that has returned has the
// thirst that it had.
pub fn LastCut.histories_for(
  self,
  mended: [Joint],
  today: [Joint],
  histories: [History],
  numbers: Numbering,
) -> List<History> {
  still_lost =
    List.filled_by(@plan.losses.size, id => @plan.losses[id] and not mended[id].is_standing())
  old_looks = looks.before_cut(@before, still_lost)
  List.filled_by(mended.size, id => {
    history = if numbers.new_ids[id] is some(new) and today[new].state == mended[id].state {
      histories[new]
    } else {
      @before.histories[id]
    }

    History {
      ..history,
      look: old_looks.get(id) else Look { number: u16(numbers.of(id)), mass: 0 },
    }
  })
}

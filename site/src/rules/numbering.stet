// New numbers for the joints that stay in the list, when others are dropped from it.
import ./wood { Joint, stands_for }

// Each list undoes the other, and the joints stay in their order.
pub type Numbering { pub readonly old_ids: List<Size>, pub readonly new_ids: List<Size?> }
  claim every new, was in @old_ids { was < @new_ids.size and @new_ids[was] == new }
  claim every was, entry in @new_ids {
    if entry is some(new) { new < @old_ids.size and @old_ids[new] == was }
  }
  claim every later in 0..@old_ids.size {
    every earlier in 0..later { @old_ids[earlier] < @old_ids[later] }
  }

// The first `fixed` joints keep their numbers, and of the rest, only those that are wanted stay.
pub fn Numbering.new(wanted: [Bool], fixed: Size) -> Numbering {
  claim result.new_ids.size == wanted.size
  claim every id, is_wanted in wanted {
    if id < fixed {
      result.new_ids[id] == id
    } else {
      (result.new_ids[id] is not none) == is_wanted
    }
  }

  var old_ids = List<Size>(), new_ids = List<Size?>()
  for id, is_wanted in wanted {
    if is_wanted or id < fixed {
      new_ids.push(old_ids.size)
      old_ids.push(id)
    } else {
      new_ids.push(none)
    }
  }

  Numbering { old_ids, new_ids }
}

// The new number of a joint that stays.
pub fn Numbering.of(self, id: Size) -> Size { @new_ids[id] else panic("that joint is forgotten") }

// A fallen joint may lose its parent, and then hangs from joint 0.
pub fn Numbering.moved(self, joint: Joint) -> Joint {
  Joint { ..joint, parent: @new_ids[joint.parent] else 0 }
}

// The same numbering for a list that has since grown to `size` joints. Those that were added come
// last in both lists.
pub fn Numbering.grown_to(self, size: Size) -> Numbering {
  require size >= @old_ids.size
  claim is_grown_from(result, self, size)

  added = size - @old_ids.size
  Numbering {
    old_ids: @old_ids + List.filled_by(added, k => @new_ids.size + k),
    new_ids: @new_ids + List.filled_by(added, k => some(@old_ids.size + k)),
  }
}

pub spec fn is_grown_from(grown: Numbering, first: Numbering, size: Int) -> Bool {
  grown.old_ids.size == size
    and grown.new_ids.size == first.new_ids.size + size - first.old_ids.size
    and (every new, was in first.old_ids { grown.old_ids[new] == was })
    and (every was, entry in first.new_ids { grown.new_ids[was] == entry })
    and (every was in first.new_ids.size..grown.new_ids.size {
      grown.new_ids[was] == was - first.new_ids.size + first.old_ids.size
    })
}

pub fn Numbering.moved_back(self, joint: Joint) -> Joint {
  Joint { ..joint, parent: @old_ids[joint.parent] }
}

// Whether every standing joint stays, and so does its parent.
pub spec fn spares_standing_wood(numbering: Numbering, joints: [Joint]) -> Bool {
  numbering.new_ids.size == joints.size and every id, joint in joints {
    if joint.is_standing() {
      numbering.new_ids[id] is not none and numbering.new_ids[joint.parent] is not none
    }
  }
}

// Whether all the standing wood of `small` stands in `large` too, under its old numbers, in the
// same place and with trunks that are at least as wide.
pub spec fn is_part_of(small: [Joint], large: [Joint], numbering: Numbering) -> Bool {
  numbering.old_ids.size == small.size
    and numbering.new_ids.size == large.size
    and every id, joint in small {
      other = large[numbering.old_ids[id]]
      if joint.is_standing() {
        stands_for(other, joint)
          and joint.parent < small.size
          and other.parent == numbering.old_ids[joint.parent]
      }
    }
}

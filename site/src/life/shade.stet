// Where the grove gives shade, which is what brings people and animals to it.
import ./crown { stem_top }
import ./grove { Grove }

// A limb takes this many ticks to leaf out.
const leafing = 80

// The oldest living limb above a place.
pub fn limb_over(grove: Grove, x: Int) -> Size? {
  for id, joint in grove.tree.joints {
    if id > stem_top and joint.is_living() and (joint.at.x - x).abs() <= 25 { return id }
  }

  none
}

// How many ticks a place has been in shade, or none if it isn't.
pub fn duration(grove: Grove, x: Int) -> Size? {
  Size.of(grove.now - grove.histories[try limb_over(grove, x)].born - leafing)
}

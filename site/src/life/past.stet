// What has happened to each joint.
import json { Json }

// Times are in ticks. Each cut leaves a snapshot of every joint that's there at the time.
pub data History { born: Size, thirst: Size = 0, at_last_cut: Snapshot? = none }

// Groves are already kept with the field under this name.
History is Json { at_last_cut as "look" }

// What a cut would otherwise lose. `number` is the one that the joint was born with. The rest is
// only for looks.stet: its `mass`, in fortieths of a joint, and if it has been cut away, its
// `cut_radius`, in millimeters, for the sake of any limb that lives on beyond it.
pub data Snapshot { number: u16, mass: u32, cut_radius: u16? = none }

// Joint 0 is there from the start, so it has seen every cut.
pub fn History.has_seen_a_cut(self) -> Bool { @at_last_cut is not none }

// A cut renumbers the joints, so whatever is left to a joint's own luck goes by its first number.
pub fn History.number(self, id: Size) -> Size {
  if @at_last_cut is some(snapshot) { snapshot.number } else { id }
}

// The world as text, for the browser to keep. Text that comes back may have been damaged or edited.
import json { Json }
import ./camera { Camera, Viewpoint }
import ./life/grove { Grove, KeptGrove }
import ./rules/water { most_joints_watered }
import ./world { Settings, World }

data Keepsake { grove: KeptGrove, viewpoint: Viewpoint, settings: Settings }
Keepsake is Json { is_saved = true }

// No grove grows past these, but an edited one could, and would then outgrow its water, the page's
// memory or the clock. The stem forks into two leaders, and two more may start after the fall.
const most_joints = most_joints_watered / 2
const most_leaders = 4
const most_ticks = 1_000_000_000_000

pub fn text_of(world: World) -> Text {
  json.encode(Keepsake {
    grove: world.grove.kept(),
    viewpoint: world.camera.viewpoint(),
    settings: world.settings,
  })
}

// Returns none if the text can't be read, or holds a grove that breaks the rules.
pub fn world_from(text: Str) -> World? {
  // Nothing is grown again, so it's as quick at any age, and a change to growth can't reshape it.
  claim Grove.tick never called

  // The proofs that all connected wood drinks cover a tree of this size, with room to grow.
  claim if result is some(restored) { restored.grove.tree.joints.size <= most_joints_watered / 2 }

  kept = json.decode_saved<Keepsake>(text) catch _ { return none }
  restored = Grove.restore(kept.grove)
  if not is_within_limits(restored) { return none }

  var world = World.of(restored)
  world.camera = Camera.at(kept.viewpoint)
  world.settings = kept.settings
  world
}

fn is_within_limits(grove: Grove) -> Bool {
  grove.tree.joints.size <= most_joints
    and grove.crown.shoots.count(shoot => shoot.habit != :branch) <= most_leaders
    and grove.now <= most_ticks
}

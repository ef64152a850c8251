// Two views of the tree's workings, which are drawn over a dimmed picture.
import shading { Vec2, fract, mix }
import ../life/grove { Grove }
import ../rules/wood { Joint }
import ../world { Lens }
import ./sketch { Sketch, Spot }
import ./trunks

const sap = 0x2a9fff
const droplet = 0xe0f6ff
const parched = 0x8a6a55

pub fn add(edit pen: Sketch, lens: Lens, grove: Grove) {
  view = pen.light.view
  pen.begin_bright(view.top_left + view.size / 2)
  pen.opacity = 0.8 - pen.light.night * 0.4
  pen.box((0, -view.size.y), view.size.y * 2, view.size.x, 0x0a1420)

  pen.begin_bright(Vec2.zero())
  for id, joint in grove.tree.joints {
    if not joint.is_standing() or not pen.light.shows(spot_of(joint).0, 1) { continue }
    color = match lens {
      :load => load_color(grove.tree.spare(id))
      :water => if grove.flow.shares[id] > 0 { sap } else { parched }
    }

    parent = grove.tree.joints[joint.parent]
    if parent.is_standing() { pen.line(spot_of(parent), spot_of(joint), 0.05, color) }
    if joint.root is :trunk(girth) {
      head = grove.tree.joints[trunks.head_of(id, grove.tree.joints.size)]
      pen.line((spot_of(joint).0, 0), spot_of(head), 0.04 + F32(girth) / 7000, color)
    }
  }

  if lens == :water { add_droplets(edit pen, grove) }
}

pub fn spot_of(joint: Joint) -> Spot { (F32(joint.at.x) / 100, F32(joint.at.height) / 100) }

// By the centimeters that a limb could still reach.
table load_color(spare: Int) -> u32 {
  0..=43    => 0xff3b30
  44..=119  => 0xff8a2a
  120..=219 => 0xffd23a
  220..=399 => 0xa8dc50
  else      => 0x38c890
}

// Droplets rise up each trunk that draws, and run outward along the limbs that have a share.
fn add_droplets(edit pen: Sketch, grove: Grove) {
  progress = fract(pen.light.time * 1.6)
  for id, joint in grove.tree.joints {
    (x, y) = spot_of(joint)
    if grove.flow.shares[id] == 0 or not pen.light.shows(x, 1) { continue }
    if grove.flow.drawn[id] > 0 {
      for k in 0..joint.at.height / 60 { pen.dot((x, (F32(k) + progress) * 0.6), 0.08, droplet) }
    }

    via = (grove.tree.holds[id] else continue).via
    if grove.flow.shares[via] == 0 { continue }
    from = spot_of(grove.tree.joints[via])
    pen.dot((mix(from.0, x, progress), mix(from.1, y, progress)), 0.055, droplet)
  }
}

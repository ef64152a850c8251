// Everything that's drawn of the tree in one frame.
import gpu
import graphics { RenderPass }
import shading { smoothstep, vec2 }
import ../life/grove { Grove }
import ../life/pruning { Plan }
import ./aerial_roots
import ./debris { Debris }
import ./figure { Piece }
import ./leaves { Clump }
import ./light { Light }
import ./limbs
import ./shapes { Shape }
import ./sketch { Sketch }
import ./trunks { Strand }

pub type Banyan {
  far_leaves: List<Clump>,
  aerial_roots: List<Shape>,
  strands: List<Strand>,
  limbs: List<Piece>,
  near_leaves: List<Clump>,
  figs: List<Shape>,
}

// `now` is in ticks. With a plan, it has `only` what that cut would take.
pub fn Banyan.new(grove: Grove, now: F64, light: Light, only: read Plan? = none) -> Banyan {
  pieces = figure.pieces(grove, now, light.time)
  var seen = List<Piece>()
  for id, piece in pieces {
    if only is some(plan) and not plan.losses[id] { continue }
    if piece.radius > 0 and light.shows(piece.to.x, 6) { seen.push(piece) }
  }

  var pen = Sketch(light)
  for piece in seen { aerial_roots.add_beard(edit pen, piece) }
  for root in grove.roots.hanging {
    if not has_root(only, root.joint) { continue }
    aerial_roots.add_hanging(
      edit pen,
      grove,
      root,
      pieces[root.joint].to,
      F32(now - F64(grove.now)),
    )
  }

  // A seedling holds a few leaves close to its stem.
  maturity = smoothstep(3, 45, pieces[0].mass)
  Banyan {
    far_leaves: seen.filter_map(piece => leaves.far_clump(piece, maturity)),
    aerial_roots: pen.shapes,
    strands: trunks.strands(grove, pieces, id => has_root(only, id)),
    limbs: seen.reversed(),
    near_leaves: seen.filter_map(piece => leaves.near_clump(piece, maturity)),
    figs: leaves.figs(seen, light),
  }
}

fn has_root(only: read Plan?, id: Size) -> Bool { only is not some(plan) or plan.takes_root(id) }

pub fn Banyan.add_falling(edit self, falling: Debris) {
  (wood, left) = (falling.wood, falling.remaining())
  @far_leaves.append(wood.far_leaves.map(clump => dropped_clump(clump, falling)))
  @near_leaves.append(wood.near_leaves.map(clump => dropped_clump(clump, falling)))
  @aerial_roots.append(wood.aerial_roots.map(shape => dropped_shape(shape, falling)))
  @figs.append(wood.figs.map(shape => dropped_shape(shape, falling)))
  for piece in wood.limbs {
    @limbs.push(Piece {
      ..piece,
      from: falling.dropped(piece.from),
      to: falling.dropped(piece.to),
      from_radius: piece.from_radius * left,
      radius: piece.radius * left,
    })
  }

  // A pillar crumbles from the top down.
  for strand in wood.strands {
    @strands.push(Strand {
      ..strand,
      top: vec2(strand.top.x, min(falling.dropped(strand.top).y, strand.foot.y - 0.1)),
      radius: strand.radius * left,
    })
  }
}

fn dropped_clump(clump: Clump, falling: Debris) -> Clump {
  Clump { ..clump, at: falling.dropped(clump.at), fullness: clump.fullness * falling.remaining() }
}

fn dropped_shape(shape: Shape, falling: Debris) -> Shape {
  shift = falling.dropped(shape.from) - shape.from
  color = shape.color.rgb().with_alpha(shape.color.a * falling.remaining())
  Shape { ..shape, from: shape.from + shift, to: shape.to + shift, color }
}

pub fn Banyan.draw(self, edit pass: RenderPass, light: Light) {
  leaves.draw(edit pass, @far_leaves, light)
  shapes.draw(edit pass, @aerial_roots, light)
  pass.draw_quads(
    gpu.Buffer.of(@limbs),
    :alpha,
    piece => limbs.quad(piece, light),
    (pixel, piece) => limbs.color_at(piece, pixel.position_2d(), light),
  )
  pass.draw_quads(
    gpu.Buffer.of(@strands),
    :alpha,
    strand => strand.quad(light),
    (pixel, strand) => strand.color_at(pixel.position_2d(), light),
  )
  leaves.draw(edit pass, @near_leaves, light)
  shapes.draw(edit pass, @figs, light)
}

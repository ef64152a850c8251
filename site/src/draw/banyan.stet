// Everything that's drawn of the tree in one frame.
import gpu
import graphics { RenderPass }
import shading { smoothstep }
import ../life/grove { Grove }
import ./aerial_roots
import ./figure { Piece }
import ./leaves { Clump }
import ./light { Light }
import ./limbs
import ./shapes { Shape }
import ./sketch { Sketch }
import ./trunks { Strand }

pub type Banyan {
  far_leaves: List<Clump>,
  aerial_roots: List<Shape>,
  strands: List<Strand>,
  limbs: List<Piece>,
  near_leaves: List<Clump>,
  figs: List<Shape>,
}

// `now` is in ticks.
pub fn Banyan.new(grove: Grove, now: F64, light: Light) -> Banyan {
  pieces = figure.pieces(grove, now, light.time)
  seen = pieces.filter(piece => piece.radius > 0 and light.shows(piece.to.x, 6))

  var pen = Sketch(light)
  for piece in seen { aerial_roots.add_beard(edit pen, piece) }
  for root in grove.roots.hanging {
    aerial_roots.add_hanging(
      edit pen,
      grove,
      root,
      pieces[root.joint].to,
      F32(now - F64(grove.now)),
    )
  }

  // A seedling holds a few leaves close to its stem.
  maturity = smoothstep(3, 45, pieces[0].mass)
  Banyan {
    far_leaves: seen.filter_map(piece => leaves.far_clump(piece, maturity)),
    aerial_roots: pen.shapes,
    strands: trunks.strands(grove, pieces),
    limbs: seen.reversed(),
    near_leaves: seen.filter_map(piece => leaves.near_clump(piece, maturity)),
    figs: leaves.figs(seen, light),
  }
}

pub fn Banyan.draw(self, edit pass: RenderPass, light: Light) {
  leaves.draw(edit pass, @far_leaves, light)
  shapes.draw(edit pass, @aerial_roots, light)
  pass.draw_quads(
    gpu.Buffer.of(@limbs),
    :alpha,
    piece => limbs.quad(piece, light),
    (pixel, piece) => limbs.color_at(piece, pixel.position_2d(), light),
  )
  pass.draw_quads(
    gpu.Buffer.of(@strands),
    :alpha,
    strand => strand.quad(light),
    (pixel, strand) => strand.color_at(pixel.position_2d(), light),
  )
  leaves.draw(edit pass, @near_leaves, light)
  shapes.draw(edit pass, @figs, light)
}

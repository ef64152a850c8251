// A grove as it's kept between visits, and how it's brought back.
part of grove

// A grove without what can be worked out again. It has the tree's holds, since a joint that two
// trunks bear equally stays on the one that it leaned on first. One that's read from text is tested
// against these claims.
pub type KeptGrove {
  tree: Tree,
  crown: KeptCrown,
  roots: Roots,
  histories: List<History>,
  now: Size,
}
  // allow(slow-guard): the inner loops are over three roots at most.
  claim lists_all(@roots.hanging, @tree.joints) and lists_only(@roots.hanging, @tree.joints)
  claim has_stem_for(stage_at(@now), @tree.joints)
  claim are_on_tree(@crown.shoots, @tree.joints)
  claim are_histories_of(@histories, @tree.joints, @now)

pub KeptGrove is Json

pub fn Grove.kept(self) -> KeptGrove {
  KeptGrove { tree: @tree, crown: @crown.kept(), roots: @roots, histories: @histories, now: @now }
}

pub fn Grove.restore(take kept: KeptGrove) -> Grove {
  // It's the grove that was kept, down to its shoots and its next random numbers.
  claim result.tree == kept.tree and result.roots == kept.roots and result.now == kept.now
  claim identical(result.kept(), kept)

  KeptGrove { tree, crown: kept_crown, roots: hanging, histories, now } = take kept
  Grove {
    crown: Crown.restore(kept_crown, tree.joints),
    roots: hanging,
    flow: water.flow(tree.joints, weather.is_raining(now)),
    histories,
    at_risk: forecast_in(stage_at(now), tree),
    now,
    tree,
  }
}

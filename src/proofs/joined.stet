part of tree

// No active link leads out of this group of nodes.
spec fn is_cut_off(group: [Bool], diagram: Diagram, tree: Tree) -> Bool {
  group.size == diagram.nodes.size and every at, cable in diagram.cables {
    if tree.has_link(diagram, at) { group[cable.a.node] == group[cable.b.node] }
  }
}

// Idling links parts nothing that could be joined. If active links don't lead out of a group, then
// nor does any working cable between switches. A device that has a working cable has an active one.
pub proof fn joins_all_it_can(
  diagram: Diagram,
  failed: Size?,
  tree: Tree,
  group: [Bool],
  at: Size,
) {
  require tree.is_settled(diagram, failed) and is_cut_off(group, diagram, tree)
  require is_working(diagram, failed, at)
  claim if is_trunk(diagram, diagram.cables[at]) {
    group[diagram.cables[at].a.node] == group[diagram.cables[at].b.node]
  }

  claim every node in [diagram.cables[at].a.node, diagram.cables[at].b.node] {
    diagram.nodes[node].is_switch()
      or (tree.uplinks[node] is some(up) and tree.has_link(diagram, up.cable))
  }

  // Both ends have the same root, and active links lead there from each.
  stays_with_root(diagram, failed, tree, group, diagram.cables[at].a.node)

  // This is the other end.
  stays_with_root(diagram, failed, tree, group, diagram.cables[at].b.node)
}

proof fn stays_with_root(diagram: Diagram, failed: Size?, tree: Tree, group: [Bool], node: Size) {
  require tree.is_settled(diagram, failed) and is_cut_off(group, diagram, tree)
  require node < diagram.nodes.size and tree.levels[node] > 0
  claim group[node] == group[tree.roots[node]]
  decreases tree.levels[node]

  if tree.uplinks[node] is some(up) { stays_with_root(diagram, failed, tree, group, up.parent) }
}

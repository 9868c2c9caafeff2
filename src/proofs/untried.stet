part of survey

// Only active cables are tried, since the links stay as they are if any other is cut.
proof fn idle_cut_is_harmless(
  diagram: Diagram,
  tree: Tree,
  network: Network,
  reached: [Bool],
  cable: Size,
) {
  require tree.is_settled(diagram, none) and network.source < diagram.nodes.size
  require is_reach(reached, diagram, tree, network)
  require cable < diagram.cables.size and not tree.has_link(diagram, cable)
  claim is_harmless(diagram, tree, network, reached, cable)

  // The tree from before the cut is still settled after it.
  ignores_idle_cut(diagram, cable, tree)
  ignores_unused(diagram, network, cable, none, tree, reached)
  prove every spare in 0..diagram.cables.size {
    not would_save(diagram, tree, network, reached, cable, Size(spare))
  } by {
    if not tree.has_link(diagram, spare) {
      ignores_unused(diagram, network, cable, Size(spare), tree, reached)
    }
  }
}

// A diagram and all that's worked out from it, so that drawing a frame needn't work it out again.
import ./allowed { NetworkId }
import ./diagram { Diagram, Network }
import ./failover { Failover, reaches_without }
import ./reach { is_stranded, reached_nodes }
import ./routes { Route, route_cables }
import ./signs { Signs }
import ./survey { Survey }
import ./tree { Tree, elect }
import ./words

pub type Scene {
  pub readonly diagram: Frozen<Diagram>,
  pub readonly lit: NetworkId?,
  pub readonly tree: Tree,
  pub readonly survey: Survey,
  pub readonly stranded_counts: List<Size>,  // for each network
  pub readonly routes: List<Route>,
  pub readonly signs: Signs,
}
  // The results are never stale: they're true of this diagram, and of the network that's lit.
  claim @tree.is_settled(@diagram, none)
  claim if @lit is some(id) {
    any network in @diagram.networks {
      network.id == id and @survey.is_of_network(@diagram, @tree, network)
    }
  } else {
    @survey.is_overview(@diagram, @tree)
  }

  claim @stranded_counts.size == @diagram.networks.size and every at, network in @diagram.networks {
    @stranded_counts[at] == stranded_count(@diagram, @tree, network)
  }

  claim @signs.are_for(@survey, @routes)

spec fn stranded_count(diagram: Diagram, tree: Tree, network: Network) -> Int {
  require tree.fits(diagram, none) and network.source < diagram.nodes.size

  range_list(0, diagram.nodes.size).count(node => is_stranded(diagram, tree, network, node))
}

// No network is lit if the diagram doesn't have the one that's asked for.
pub spec fn Scene.is_of(self, diagram: Diagram, lit: NetworkId?) -> Bool {
  @diagram.value == diagram
    and @lit == if diagram.networks.any(network => lit == network.id) { lit } else { none }
}

pub fn Scene.new(diagram: Diagram, lit: NetworkId?) -> Scene {
  claim result.is_of(diagram, lit)

  with_routes(Frozen.of(diagram), lit, route_cables(diagram))
}

// Returns what `Scene.new` would. Routing is slow, so this keeps the routes if nothing has moved.
pub fn Scene.changed(self, diagram: Frozen<Diagram>, lit: NetworkId?) -> Scene {
  claim result.is_of(diagram, lit)

  is_same_layout = diagram.nodes.map(node => node.spot) == @diagram.nodes.map(node => node.spot)
    and joined_nodes(diagram) == joined_nodes(@diagram)
  with_routes(diagram, lit, if is_same_layout { copy @routes } else { route_cables(diagram) })
}

fn joined_nodes(diagram: Diagram) -> List<(Size, Size)> {
  diagram.cables.map(cable => (cable.a.node, cable.b.node))
}

fn with_routes(diagram: Frozen<Diagram>, lit: NetworkId?, take routes: List<Route>) -> Scene {
  claim result.is_of(diagram, lit)

  tree = elect(diagram)
  network = diagram.networks.first_where(network => lit == network.id)
  found = if network is some(chosen) {
    survey.of_network(diagram, tree, chosen)
  } else {
    survey.overview(diagram, tree)
  }

  stranded_counts = diagram.networks.map(each => count_stranded(diagram, tree, each))
  placed = signs.place(found, routes)
  Scene { diagram, lit: network?.id, tree, survey: found, stranded_counts, routes, signs: placed }
}

fn count_stranded(diagram: Diagram, tree: Tree, network: Network) -> Size {
  proved require tree.fits(diagram, none) and network.source < diagram.nodes.size
  claim result == stranded_count(diagram, tree, network)

  survey.stranded_from(diagram, tree, network).count(is_marked => is_marked)
}

pub fn Scene.lit_network(self) -> Network? {
  claim result?.id == @lit
  claim if result is some(network) { @survey.is_of_network(@diagram, @tree, network) }

  @diagram.networks.first_where(network => @lit == network.id)
}

// Returns what cutting a cable would do to the lit network, if there is one.
pub fn Scene.if_cut(self, cable: Size) -> Failover? {
  claim (result is none) == (@lit is none)
  claim if result is some(found) and @lit_network() is some(network) {
    found.is_exact(@diagram, @tree, network, @survey.reached, cable)
  }

  failover.predict(
    @diagram,
    @tree,
    try @lit_network(),
    @survey.reached,
    cable,
    elect(@diagram, cable),
  )
}

// Returns the nodes that are stranded from a network here, and weren't in an earlier scene.
pub fn Scene.newly_stranded(self, before: Scene, network: Network) -> List<Size> {
  require network.source < @diagram.nodes.size and before.diagram.nodes.size == @diagram.nodes.size
  claim every node in result { node < @diagram.nodes.size }
  claim every node in 0..@diagram.nodes.size {
    result.has(Size(node))
      == (is_stranded(@diagram, @tree, network, node)
        and not is_stranded(before.diagram, before.tree, network, node))
  }

  was_marked = survey.stranded_from(before.diagram, before.tree, network)
  words.marked(survey.stranded_from(@diagram, @tree, network)).filter(node => not was_marked[node])
}

spec fn Scene.reaches(self, at: Size, node: Int) -> Bool {
  reaches_without(@diagram, @tree, @diagram.networks[at], none, node)
}

// Returns the nodes that had a network in an earlier scene and lack it here, whether or not they
// still have a port for it. `at` is the network's position in both, and `removed` is the position
// of a node that has been removed since.
pub fn Scene.cut_off(self, before: Scene, at: Size, removed: Size?) -> List<Size> {
  require at < @diagram.networks.size and at < before.diagram.networks.size
  require if removed is some(gone) {
    gone < before.diagram.nodes.size and before.diagram.nodes.size == @diagram.nodes.size + 1
  } else {
    before.diagram.nodes.size == @diagram.nodes.size
  }

  claim every node in result { node < @diagram.nodes.size }
  claim every node in 0..@diagram.nodes.size {
    was = if removed is some(gone) and gone <= node { node + 1 } else { node }
    result.has(Size(node)) == (before.reaches(at, was) and not @reaches(at, node))
  }

  var had = reached_nodes(before.diagram, before.tree, before.diagram.networks[at])
  if removed is some(node) { _ = had.remove(node) }
  has = reached_nodes(@diagram, @tree, @diagram.networks[at])
  words.marked(had).filter(node => not has[node])
}

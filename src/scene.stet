// A diagram and all that's worked out from it, so that drawing a frame needn't work it out again.
import ./allowed { NetworkId }
import ./diagram { Diagram, Network }
import ./failover { Failover }
import ./reach
import ./routes { Route, route_cables }
import ./signs { Signs }
import ./survey { Survey }
import ./tree { Tree, elect }

pub type Scene {
  pub readonly diagram: Diagram,
  pub readonly lit: NetworkId?,
  pub readonly tree: Tree,
  pub readonly survey: Survey,
  pub readonly stranded_counts: List<Size>,  // for each network
  pub readonly routes: List<Route>,
  pub readonly signs: Signs,
}
  claim @tree.fits(@diagram, none)

// No network is lit if the diagram doesn't have the one that's asked for.
pub fn Scene.new(diagram: Diagram, lit: NetworkId?) -> Scene {
  with_routes(diagram, lit, route_cables(diagram))
}

// Returns what `Scene.new` would. Routing is slow, so this keeps the routes if nothing has moved.
pub fn Scene.changed(self, diagram: Diagram, lit: NetworkId?) -> Scene {
  is_same_layout = diagram.nodes.map(node => node.spot) == @diagram.nodes.map(node => node.spot)
    and joined_nodes(diagram) == joined_nodes(@diagram)
  if is_same_layout { with_routes(diagram, lit, copy @routes) } else { Scene.new(diagram, lit) }
}

fn joined_nodes(diagram: Diagram) -> List<(Size, Size)> {
  diagram.cables.map(cable => (cable.a.node, cable.b.node))
}

fn with_routes(diagram: Diagram, lit: NetworkId?, take routes: List<Route>) -> Scene {
  tree = elect(diagram)
  network = diagram.networks.first_where(network => lit == network.id)
  found = if network is some(chosen) {
    survey.of_network(diagram, tree, chosen)
  } else {
    survey.overview(diagram, tree)
  }

  stranded_counts: List<Size> = diagram.networks.map(
    each => survey.stranded_from(diagram, tree, each).count(is_stranded => is_stranded)
  )
  placed = signs.place(signs.tags(found), routes)
  Scene { diagram, lit: network?.id, tree, survey: found, stranded_counts, routes, signs: placed }
}

pub fn Scene.lit_network(self) -> Network? {
  @diagram.networks.first_where(network => @lit == network.id)
}

pub fn Scene.if_cut(self, network: Network, cable: Size) -> Failover {
  require network.source < @diagram.nodes.size

  failover.predict(@diagram, @tree, network, reach.reached_nodes(@diagram, @tree, network), cable)
}

pub fn Scene.stranded_from(self, network: Network) -> List<Bool> {
  require network.source < @diagram.nodes.size

  survey.stranded_from(@diagram, @tree, network)
}

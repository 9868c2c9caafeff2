// The diagram that's being edited, the network that's lit, and their scene. The fields are private,
// so the rest of the program can't get at a scene that lags behind the diagram.
import ./allowed { NetworkId }
import ./diagram { Diagram }
import ./notices { Damage, Notice }
import ./scene { Scene }

// A change whose scene hasn't been worked out yet. It can already be saved, or changed again.
data Pending { diagram: Frozen<Diagram>, lit: NetworkId?, damage: Damage? }

// Unless a change is pending, the diagram and the lit network are kept only in the scene.
pub type Board { last_scene: Frozen<Scene>, pending: Pending? = none }
  claim if @pending is some(next) and next.lit is some(id) {
    any network in next.diagram.networks { network.id == id }
  }

pub fn Board.new(diagram: Diagram) -> Board {
  Board { last_scene: Frozen.of(Scene.new(diagram, none)) }
}

pub fn Board.diagram(self) -> read Frozen<Diagram> {
  if @pending is some(next) { next.diagram } else { @last_scene.diagram }
}

pub fn Board.lit(self) -> NetworkId? {
  if @pending is some(next) { next.lit } else { @last_scene.lit }
}

// Returns none from a change until `catch_up`.
pub fn Board.scene(self) -> Frozen<Scene>? {
  // The drawing never lags behind the diagram.
  claim if result is some(scene) { scene.diagram == @diagram() and scene.lit == @lit() }

  if @pending is none { @last_scene } else { none }
}

pub fn Board.set_diagram(edit self, take diagram: Frozen<Diagram>, damage: Damage?) {
  claim @diagram() == diagram

  @pending = Pending { lit: if_listed(@lit(), diagram), diagram, damage }
}

pub fn Board.light(edit self, id: NetworkId?) {
  claim @diagram() == (old self).diagram()

  @pending = Pending { diagram: @diagram(), lit: if_listed(id, @diagram()), damage: none }
}

// Only a network that the diagram has can be lit.
fn if_listed(id: NetworkId?, diagram: Diagram) -> NetworkId? {
  if diagram.networks.any(network => id == network.id) { id } else { none }
}

// Works out the scene of a pending change, which may take long. Returns its notice, if it has one.
pub fn Board.catch_up(edit self) -> Notice? {
  claim @scene() is not none
  claim @diagram() == (old self).diagram() and @lit() == (old self).lit()

  next = try @pending.take()
  before = @last_scene
  @last_scene = Frozen.of(before.changed(next.diagram, next.lit))
  next.damage.map(damage => damage.notice(before, @last_scene))
}

import ./samples { hospital, triangle }

test "a change can be saved at once, and has no scene until the board has caught up" {
  var board = Board.new(triangle())
  board.light(20)
  board.set_diagram(Frozen.of(hospital()), none)
  expect board.diagram().value == hospital() and board.scene() is none

  expect board.catch_up() is none
  expect board.scene() is some(scene) and scene.survey == Scene.new(hospital(), 20).survey
}

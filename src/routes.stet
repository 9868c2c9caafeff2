// Lays the diagram out in character cells. Each node is a box, and each cable gets a route around
// the boxes, which crosses and shares other routes as little as it can.
import ./diagram { Cable, Diagram, Spot }

// A spot has room for a box, and for cables to pass on each side.
pub const spot_width = 18
pub const spot_height = 6
pub const box_width = 14
pub const box_height = 3
pub const margin = 2

pub data Cell { x: Int, y: Int }

// A set of directions, such as the ways that lines leave a cell, is a sum of their bits.
pub table Direction | dx: Int | dy: Int | bit: u8 {
  up                | 0       | -1      | 1
  right             | 1       | 0       | 2
  down              | 0       | 1       | 4
  left              | -1      | 0       | 8
}

pub table reversed(direction: Direction) -> Direction {
  :up    => :down
  :right => :left
  :down  => :up
  :left  => :right
}

pub fn Cell.step(self, direction: Direction) -> Cell {
  Cell { x: @x + direction.dx, y: @y + direction.dy }
}

pub fn Cell.direction_to(self, neighbor: Cell) -> Direction {
  Direction.all.first_where(way => @step(way) == neighbor) else panic("a route has no gaps")
}

// Returns the top left cell of the box at a spot.
pub fn corner(spot: Spot) -> Cell {
  Cell { x: spot.column * spot_width + margin, y: spot.row * spot_height + margin }
}

// Returns the columns and rows that hold every box and every route.
pub fn extent(diagram: Diagram) -> (Int, Int) {
  var columns = 0, rows = 0
  for node in diagram.nodes {
    columns = max(columns, corner(node.spot).x + box_width + margin)
    rows = max(rows, corner(node.spot).y + box_height + margin)
  }

  (columns, rows)
}

// The cells that a cable passes through, from the border of one box to the border of the other.
pub data Route { cells: List<Cell> }

// Returns the directions in which the route leaves one of its cells.
pub fn Route.arms(self, at: Size) -> u8 {
  back: u8 = if at > 0 { @cells[at].direction_to(@cells[at - 1]).bit } else { 0 }
  if at + 1 < @cells.size { back | @cells[at].direction_to(@cells[at + 1]).bit } else { back }
}

// What a route pays for. A cell is about twice as tall as it's wide.
const column_cost = 2
const row_cost = 4
const bend_cost = 7
const hugging_cost = 2
const crossing_cost = 12
const sharing_cost = 60

type Terrain = open | beside_box | box
data Ground { terrain: Terrain = :open, arms: u8 = 0 }
type Sheet { columns: Int, rows: Int, cells: List<Ground> }

fn Sheet.at(self, cell: Cell) -> edit Ground { @cells[cell.y * @columns + cell.x] }

fn Sheet.has(self, cell: Cell) -> Bool { 0 <= cell.x < @columns and 0 <= cell.y < @rows }

fn Sheet.new(diagram: Diagram) -> Sheet {
  (columns, rows) = extent(diagram)
  var sheet = Sheet { columns, rows, cells: List.filled(columns * rows, Ground {}) }
  for node in diagram.nodes {
    box = corner(node.spot)
    for y in -1..=box_height {
      for x in -1..=box_width {
        is_inside = 0 <= x < box_width and 0 <= y < box_height
        sheet.at(Cell { x: box.x + x, y: box.y + y }).terrain = if is_inside {
          :box
        } else {
          :beside_box
        }
      }
    }
  }

  sheet
}

// About how many steps may be spent on looking for tidy routes, over all of the cables.
const total_patience = 500_000

// Returns the route of each cable, from its end `a` to its end `b`.
pub fn route_cables(diagram: Diagram) -> List<Route> {
  var sheet = Sheet.new(diagram), routes = List.filled(diagram.cables.size, Route { cells: [] })
  boxes = diagram.cables.map(cable => boxes_of(diagram, cable))

  // Short cables go first, so that neighbors get the straight lines.
  for at in List
      .filled_by(boxes.size, at => at)
      .sorted_by(at => distance(boxes[at].0, boxes[at].1)) {
    route = sheet.route(boxes[at].0, boxes[at].1, patience: total_patience / boxes.size)
    for index, cell in route.cells { sheet.at(cell).arms |= route.arms(index) }
    routes[at] = route
  }

  routes
}

fn boxes_of(diagram: Diagram, cable: Cable) -> (Cell, Cell) {
  (corner(diagram.nodes[cable.a.node].spot), corner(diagram.nodes[cable.b.node].spot))
}

// Returns the cost of the straightest way from a cell to a box.
fn distance(cell: Cell, box: Cell) -> Int {
  columns = max(max(box.x - cell.x, cell.x - (box.x + box_width - 1)), 0)
  rows = max(max(box.y - cell.y, cell.y - (box.y + box_height - 1)), 0)
  columns * column_cost + rows * row_cost
}

// A cell of a route, and the direction that the route is going in there.
data Step { cell: Cell, heading: Direction }

// Returns the cells of a box's border that a cable can leave by, with their costs. The cheap ones
// are far enough apart to leave room for port numbers.
fn sockets(box: Cell) -> Map<Step, Int> {
  var costs = Map<Step, Int>()
  costs[Step { cell: Cell { x: box.x, y: box.y + 1 }, heading: :left }] = 0
  costs[Step { cell: Cell { x: box.x + box_width - 1, y: box.y + 1 }, heading: :right }] = 0
  for x in 1..box_width - 1 {
    cost = match x {
      6 => 0
      3 | 9 => 3
      else => 14
    }

    costs[Step { cell: Cell { x: box.x + x, y: box.y }, heading: :up }] = cost
    costs[Step { cell: Cell { x: box.x + x, y: box.y + box_height - 1 }, heading: :down }] = cost
  }

  costs
}

fn Sheet.step_cost(self, from: Step, to: Step) -> Int {
  var cost = if to.heading.dx == 0 { row_cost } else { column_cost }
  is_bend = to.heading != from.heading
  if is_bend { cost += bend_cost }
  if @at(to.cell).terrain is :beside_box { cost += hugging_cost }

  // A bend on another route would look like a junction.
  taken = @at(from.cell).arms
  if taken & to.heading.bit != 0 or (is_bend and taken != 0) {
    cost += sharing_cost
  } else if taken != 0 {
    cost += crossing_cost
  }

  cost
}

data Lead { estimate: Int, cost: Int, step: Step, previous: Step? }

fn is_sooner(a: Lead, b: Lead) -> Bool { (a.estimate, b.cost) < (b.estimate, a.cost) }

// Where cables are crowded, the search for a tidy route would spread over the whole sheet. So each
// search that runs out of patience gives way to a greedier one, which shares more readily.
fn Sheet.route(self, start: Cell, target: Cell, patience: Int) -> Route {
  steps = patience + distance(start, target)
  @search(start, target, greed: 5, max_steps: steps)
    else @search(start, target, greed: 16, max_steps: steps)
    else @search(start, target, greed: 200, max_steps: none)
    else panic("the gaps between boxes always leave a way")
}

// An A* search from one box to another, which weighs the distance that's left by `greed` quarters.
// Even the least greedy has to be above 4, or a long cable would try every staircase between its
// ends.
fn Sheet.search(self, start: Cell, target: Cell, greed: Int, max_steps: Int?) -> Route? {
  entrances = sockets(target)
  var leads = Heap<Lead>(), came_from = Map<Step, Step?>()
  for step, cost in sockets(start) {
    estimate = cost + distance(step.cell, target) * greed / 4
    leads.push(Lead { estimate, cost, step, previous: none }, is_sooner)
  }

  while leads.pop(is_sooner) is some(best) {
    if came_from.has(best.step) { continue }
    if max_steps == came_from.size { return none }
    came_from[best.step] = best.previous
    is_in_box = @at(best.step.cell).terrain is :box
    if is_in_box and best.previous is not none { return trace_back(came_from, best.step) }

    for heading in Direction.all {
      if heading == reversed(best.step.heading) or (is_in_box and heading != best.step.heading) {
        continue
      }

      next = Step { cell: best.step.cell.step(heading), heading }
      if not @has(next.cell) or came_from.has(next) { continue }
      var cost = best.cost + @step_cost(best.step, next)
      if @at(next.cell).terrain is :box {
        cost += entrances.get(Step { cell: next.cell, heading: reversed(heading) }) else continue
      }

      estimate = cost + distance(next.cell, target) * greed / 4
      leads.push(Lead { estimate, cost, step: next, previous: best.step }, is_sooner)
    }
  }

  none
}

fn trace_back(came_from: Map<Step, Step?>, last: Step) -> Route {
  var cells: List<Cell> = [last.cell], step = last
  while came_from[step] is some(previous) {
    cells.push(previous.cell)
    step = previous
  }

  Route { cells: cells.reversed() }
}

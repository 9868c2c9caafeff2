// Chooses the cell of each cable's sign. Where cables run together, they mustn't choose the same
// one.
import ./routes { Cell, Route }
import ./survey { Status, Survey }

// The most urgent comes first.
pub table Sign | glyph: Str {
  cut          | "X"
  risk         | "▲"
  backup       | "+"
  passed_over  | "?"
}

pub table sign_of(status: Status) -> Sign? {
  :cut         => Sign.cut
  :backup      => Sign.backup
  :passed_over => Sign.passed_over
  :active or :idle or :carrying or :blocking or :misfit => none
}

pub data Tag { cable: Size, sign: Sign }

// A sign is left out only if every cell of its cable has another.
pub data Signs { placed: Map<Cell, Tag>, left_out: List<Tag> }

// Returns the signs that a survey calls for.
pub fn tags(survey: Survey) -> List<Tag> {
  var found = survey.risks.map(trial => Tag { cable: trial.cable, sign: :risk })
  for cable, status in survey.statuses {
    if sign_of(status) is some(sign) { found.push(Tag { cable, sign }) }
  }

  found
}

pub fn place(wanted: [Tag], routes: [Route]) -> Signs {
  var signs = Signs { placed: Map(), left_out: [] }, crowds = Map<Cell, Int>()
  if wanted.is_empty() { return signs }
  for route in routes {
    for cell in route.cells { crowds.increment(cell) }
  }

  // A short cable has the fewest cells to choose from.
  for tag in wanted.sorted_by(tag => (Int(tag.sign), routes[tag.cable].cells.size)) {
    if best_cell(routes[tag.cable], crowds, signs.placed) is some(cell) {
      signs.placed[cell] = tag
    } else {
      signs.left_out.push(tag)
    }
  }

  signs
}

// A sign goes near the middle, on a free cell that has as few other cables as possible.
fn best_cell(route: Route, crowds: Map<Cell, Int>, placed: Map<Cell, Tag>) -> Cell? {
  cells = route.cells
  free = List.filled_by(cells.size - 2, at => at + 1).filter(at => not placed.has(cells[at]))
  cells[try free.min_by(at => (crowds[cells[at]], (at - cells.size / 2).abs()))]
}

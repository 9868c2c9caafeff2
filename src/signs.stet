// Chooses the cell of each cable's sign. Where cables run together, they mustn't choose the same
// one.
import ./routes { Cell, Route }
import ./survey { Status, Survey }

// The most urgent comes first.
pub table Sign | glyph: Str {
  cut          | "X"
  risk         | "▲"
  backup       | "+"
  passed_over  | "?"
}

pub table sign_of(status: Status) -> Sign? {
  :cut         => Sign.cut
  :backup      => Sign.backup
  :passed_over => Sign.passed_over
  :active or :idle or :carrying or :blocking or :misfit => none
}

pub data Tag { cable: Size, sign: Sign }

pub data Signs { placed: Map<Cell, Tag>, left_out: List<Tag> }

spec fn calls_for(survey: Survey, tag: Tag) -> Bool {
  match tag.sign {
    :risk => any trial in survey.risks { trial.cable == tag.cable }
    :cut => survey.statuses.get(tag.cable) is some(:cut)
    :backup => survey.statuses.get(tag.cable) is some(:backup)
    :passed_over => survey.statuses.get(tag.cable) is some(:passed_over)
  }
}

// A route's first and last cells are on the borders of boxes.
spec fn is_along(route: Route, cell: Cell) -> Bool {
  any at in 1..route.cells.size - 1 { route.cells[at] == cell }
}

// Each sign is on its own cable, and is left out only if every cell of that has another.
spec fn Signs.fit(self, routes: [Route]) -> Bool {
  (every cell, tag in @placed {
    tag.cable < routes.size and is_along(routes[tag.cable], cell)
  })
    and every tag in @left_out {
      tag.cable < routes.size and every at in 1..routes[tag.cable].cells.size - 1 {
        @placed.has(routes[tag.cable].cells[at])
      }
    }
}

spec fn Signs.has(self, tag: Tag) -> Bool {
  @left_out.has(tag) or any _, other in @placed { other == tag }
}

// These are just the signs that the survey calls for.
pub spec fn Signs.are_for(self, survey: Survey, routes: [Route]) -> Bool {
  @fit(routes) and every tag: Tag { @has(tag) == calls_for(survey, tag) }
}

fn tags(survey: Survey) -> List<Tag> {
  claim every tag: Tag { result.has(tag) == calls_for(survey, tag) }

  var found = survey.risks.map(trial => Tag { cable: trial.cable, sign: :risk })
  for cable, status in survey.statuses {
    if sign_of(status) is some(sign) { found.push(Tag { cable, sign }) }
  }

  found
}

pub fn place(survey: Survey, routes: [Route]) -> Signs {
  claim result.are_for(survey, routes)

  wanted = tags(survey)
  var signs = Signs { placed: Map(), left_out: [] }, crowds = Map<Cell, Int>()
  if wanted.is_empty() { return signs }
  for route in routes {
    for cell in route.cells { crowds.increment(cell) }
  }

  // A short cable has the fewest cells to choose from.
  order = wanted.sorted_by(tag => (Int(tag.sign), routes[tag.cable].cells.size))
  for done, tag in order {
    invariant signs.fit(routes)
    invariant every other: Tag { signs.has(other) == order[..done].has(other) }

    if best_cell(routes[tag.cable], crowds, signs.placed) is some(cell) {
      signs.placed[cell] = tag
    } else {
      signs.left_out.push(tag)
    }
  }

  signs
}

// A sign goes near the middle, on a free cell that has as few other cables as possible.
fn best_cell(route: Route, crowds: Map<Cell, Int>, placed: Map<Cell, Tag>) -> Cell? {
  claim if result is some(cell) {
    is_along(route, cell) and not placed.has(cell)
  } else {
    every at in 1..route.cells.size - 1 { placed.has(route.cells[at]) }
  }

  cells = route.cells
  free = List.filled_by(cells.size - 2, at => at + 1).filter(at => not placed.has(cells[at]))
  cells[try free.min_by(at => (crowds[cells[at]], (at - cells.size / 2).abs()))]
}

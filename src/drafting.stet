// A plan while it's being worked on, and the steps that give it the rules for any size.
import ./puzzle { Places, Puzzle }

// `loads` has the kilos in each shade. An open vat may be short for a while.
pub type Draft {
  pub readonly places: Places,
  pub readonly loads: List<Int>,
  pub readonly is_open: List<Bool>,
}

// Does what inviting the board's first suggested group, again and again, would.
pub fn Draft.from_the_board(puzzle: Puzzle) -> Draft {
  var draft = Draft {
    places: List.filled(puzzle.requests.size, none),
    loads: List.filled(puzzle.minimums.size, 0),
    is_open: List.filled(puzzle.minimums.size, false),
  }

  loop {
    suggestions = puzzle.shades().filter_map(shade => draft.suggestion(puzzle, shade))
    first = suggestions.min_by(it => (it.compromises, it.shade)) else return draft
    draft.open(first.shade)
    for request in first.group { draft.move(puzzle, request, first.shade) }
  }
}

data Suggestion { shade: Int, group: List<Int>, compromises: Int }

// This is `matching.suggest_group` for those left over, without sorting them each time.
fn Draft.suggestion(self, puzzle: Puzzle, shade: Int) -> Suggestion? {
  if @is_open[shade] { return none }
  var group = List<Int>(), kilos = 0, compromises = 0
  for request in puzzle.takers[shade] {
    if @places[request] is not none { continue }
    if puzzle.requests[request].favorite != shade {
      if kilos >= puzzle.minimums[shade] { break }
      compromises += 1
    }

    group.push(request)
    kilos += puzzle.requests[request].kilos
  }

  if kilos < puzzle.minimums[shade] { none } else { Suggestion { shade, group, compromises } }
}

pub fn Draft.open(edit self, shade: Int) { @is_open[shade] = true }

// Those who were in it are left over.
pub fn Draft.close(edit self, puzzle: Puzzle, shade: Int) {
  @is_open[shade] = false
  for request in puzzle.takers[shade] {
    if @places[request] == shade { @move(puzzle, request, none) }
  }
}

pub fn Draft.move(edit self, puzzle: Puzzle, request: Int, to: Int?) {
  kilos = puzzle.requests[request].kilos
  if @places[request] is some(from) { @loads[from] -= kilos }
  if to is some(shade) { @loads[shade] += kilos }
  @places[request] = to
}

// Returns the kilos that a vat has over its minimum, which are negative if it's short.
pub fn Draft.spare(self, puzzle: Puzzle, shade: Int) -> Int {
  @loads[shade] - puzzle.minimums[shade]
}

// Takes a draft with no short vat, and leaves nothing in it that could plainly be bettered.
pub fn Draft.tidy(edit self, puzzle: Puzzle) {
  @place_left_over(puzzle)
  @fill_from_left_over(puzzle)
  while @return_to_favorites(puzzle) {}
}

// Puts each in the vat that needs it most, unless its favorite is open.
pub fn Draft.place_left_over(edit self, puzzle: Puzzle) {
  for at, request in puzzle.requests {
    if @places[at] is not none { continue }
    best = request.shades.min_by(
      shade => (not @is_open[shade], request.favorite != shade, @spare(puzzle, shade))
    )
    if best is some(shade) and @is_open[shade] { @move(puzzle, at, shade) }
  }
}

fn Draft.fill_from_left_over(edit self, puzzle: Puzzle) {
  for shade, takers in puzzle.takers {
    if @is_open[shade] { continue }
    group = takers.filter(at => @places[at] is none)
    if group.sum(at => puzzle.requests[at].kilos) < puzzle.minimums[shade] { continue }
    @open(shade)
    for request in group { @move(puzzle, request, shade) }
  }
}

// Returns whether anyone moved, since that may let another leave the vat that they went to.
fn Draft.return_to_favorites(edit self, puzzle: Puzzle) -> Bool {
  var has_moved = false
  for at, request in puzzle.requests {
    (some(shade), some(favorite)) = (@places[at], request.favorite) else continue
    if shade != favorite and @is_open[favorite] and @spare(puzzle, shade) >= request.kilos {
      @move(puzzle, at, favorite)
      has_moved = true
    }
  }

  has_moved
}

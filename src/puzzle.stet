// What a plan is worked out from. A shade or a request is only a position here.

// `shades` has all that it accepts. `favorite` is none if that isn't among the puzzle's.
pub data Entry { kilos: Int, favorite: Int?, shades: List<Int> }

// Shades are in the order that they were listed, and requests oldest first. `takers` has the
// requests that accept each shade, in the order that the board would suggest them.
pub data Puzzle { minimums: List<Int>, requests: List<Entry>, takers: List<List<Int>> }

pub fn Puzzle.new(take minimums: List<Int>, take requests: List<Entry>) -> Puzzle {
  var takers = List.filled(minimums.size, List<Int>())
  for at, request in requests {
    for shade in request.shades { takers[shade].push(at) }
  }

  for shade in 0..takers.size {
    takers[shade].sort_by(at => (requests[at].favorite != shade, -requests[at].kilos))
  }

  Puzzle { minimums, requests, takers }
}

pub fn Puzzle.shades(self) -> List<Int> { List.filled_by(@minimums.size, shade => Int(shade)) }

// The shade that each request is dyed in, or none if it's left over.
pub type Places = List<Int?>

// What plans are ranked by. As it starts, it's the worth of dyeing nothing.
pub data Worth { kilos: Int = 0, cost: Cost = Cost {} }

// Of two plans that dye as much, the better has fewer compromises, and then fewer vats.
pub data Cost { compromises: Int = 0, vats: Int = 0 }

pub Cost is Ordered

pub fn Worth.beats(self, other: Worth) -> Bool {
  @kilos > other.kilos or (@kilos == other.kilos and @cost < other.cost)
}

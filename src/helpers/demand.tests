// Draws shades and requests for a plan to be made from.
import random
import ../allotting { Dye, Wish }

pub data Demand { dyes: List<Dye>, wishes: List<Wish> }

// Each pair is the least and the most that can be drawn.
pub data Shape {
  shades: Int,
  requests: Int,
  minimums: (Int, Int),
  kilos: (Int, Int),
  alternatives: (Int, Int),
}

pub const busy_season = Shape {
  shades: 30,
  requests: 500,
  minimums: (150, 400),
  kilos: (4, 20),
  alternatives: (0, 4),
}

// Requests also name a shade that isn't planned with, as they would a retired one.
pub fn drawn(seed: Int, shape: Shape) -> Demand {
  var rng = random.new(seed)
  ids = List.filled_by(shape.shades + 1, at => Text("shade {at.zero_pad(3)}"))
  var dyes = List<Dye>(), wishes = List<Wish>()
  for id in ids[..shape.shades] {
    dyes.push(Dye { id, minimum: within(edit rng, shape.minimums) })
  }

  for at in 0..shape.requests {
    named = rng.sample(ids, min(1 + within(edit rng, shape.alternatives), ids.size))
    wishes.push(Wish {
      id: "request {at.zero_pad(5)}",
      kilos: within(edit rng, shape.kilos),
      favorite: named[0],
      alternatives: named[1..],
    })
  }

  Demand { dyes, wishes }
}

fn within(edit rng: random.Rng, range: (Int, Int)) -> Int {
  range.0 + rng.below(range.1 - range.0 + 1)
}

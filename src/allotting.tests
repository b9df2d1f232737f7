import random
import ./matching { Candidate }

// ## Seasons to plan

pub data Demand { dyes: List<Dye>, wishes: List<Wish> }

// Each pair is the least and the most that can be drawn.
pub data Shape {
  shades: Int,
  requests: Int,
  minimums: (Int, Int),
  kilos: (Int, Int),
  alternatives: (Int, Int),
}

// Requests also name a shade that isn't planned with, as they would a retired one.
pub fn drawn(seed: Int, shape: Shape) -> Demand {
  var rng = random.new(seed)
  ids = List.filled_by(shape.shades + 1, at => Text("shade {at.zero_pad(3)}"))
  var dyes = List<Dye>(), wishes = List<Wish>()
  for id in ids[..shape.shades] {
    dyes.push(Dye { id, minimum: within(edit rng, shape.minimums) })
  }

  for at in 0..shape.requests {
    named = rng.sample(ids, min(1 + within(edit rng, shape.alternatives), ids.size))
    wishes.push(Wish {
      id: "request {at.zero_pad(5)}",
      kilos: within(edit rng, shape.kilos),
      favorite: named[0],
      alternatives: named[1..],
    })
  }

  Demand { dyes, wishes }
}

fn within(edit rng: random.Rng, range: (Int, Int)) -> Int {
  range.0 + rng.below(range.1 - range.0 + 1)
}

// ## The ticket's rules, which call none of the planner's code

fn takes(wish: Wish, dye: Dye) -> Bool { wish.favorite == dye.id or wish.alternatives.has(dye.id) }
fn weight(wishes: [Wish]) -> Int { wishes.sum(wish => wish.kilos) }
fn dyed(plan: Allotment) -> Int { plan.groups.sum(group => weight(group.members)) }

// The board puts the fewest compromises first, and otherwise keeps the shades in order.
fn dyed_by_the_board(demand: Demand) -> Int {
  var dyes = copy demand.dyes, wishes = copy demand.wishes
  loop {
    suggested = dyes.filter_map(dye => {
      candidates = wishes
        .filter(it => takes(it, dye))
        .map(it => Candidate { id: it.id, kilos: it.kilos, is_compromise: it.favorite != dye.id })

      matching.suggest_group(candidates, dye.minimum).map(group => (copy dye.id, copy group))
    })

    board = suggested.sorted_by(((_, group)) => group.count(it => it.is_compromise))
    (shade_id, group) = board.first() else return weight(demand.wishes) - weight(wishes)
    dyes.retain(dye => dye.id != shade_id)
    invited = Set.of(group.map(member => copy member.id))
    wishes.retain(wish => not invited.has(wish.id))
  }
}

pub fn expect_the_rules_for_any_size(demand: Demand, plan: Allotment) {
  Allotment { groups, left_over, .. } = plan
  placed = groups.flat_map(group => copy group.members)
  expect (placed + left_over).sorted_by(it => copy it.id)
    == demand.wishes.sorted_by(it => copy it.id)
  expect Set.of(groups.map(group => copy group.dye.id)).size == groups.size
  for Group { dye, members } in groups {
    expect demand.dyes.has(dye) and weight(members) >= dye.minimum
    expect members.all(it => takes(it, dye)) and not left_over.any(it => takes(it, dye))
    spare = weight(members) - dye.minimum
    for member in members {
      if member.favorite == dye.id or member.kilos > spare { continue }
      expect not groups.any(group => group.dye.id == member.favorite)
    }
  }

  expect demand.dyes.all(dye => weight(left_over.filter(it => takes(it, dye))) < dye.minimum)
  expect dyed(plan) >= dyed_by_the_board(demand)
}

type Shades = Int where 0 <= it <= 12
type Requests = Int where 0 <= it <= 60

test "a plan of any size keeps the rules" (seed: u32, shades: Shades, requests: Requests) {
  demand =
    drawn(seed, Shape { shades, requests, minimums: (1, 80), kilos: (1, 20), alternatives: (0, 3) })

  expect_the_rules_for_any_size(demand, allot(demand.dyes, demand.wishes))
}

// Weights are few here, so the order in which the board breaks ties matters.
test "the first draft dyes just what the board's groups would" (seed: u32) {
  demand = drawn(seed, Shape {
    shades: 6,
    requests: 20,
    minimums: (5, 9),
    kilos: (1, 3),
    alternatives: (0, 3),
  })

  draft = Draft.from_the_board(numbered(demand.dyes, demand.wishes))
  expect draft.loads.sum() == dyed_by_the_board(demand)
}

// Finds the best plan for a small puzzle, by trying every group in every vat. A set of requests is
// a number with a bit for each.
import ./puzzle { Cost, Places, Puzzle, Worth }

const max_requests = 14

// This is what 8 shades take if all 14 requests accept them all, so a puzzle of that size always
// fits.
const max_steps = 8 * Int(3).pow(max_requests)

// Returns none if the puzzle is too large.
pub fn best_places(puzzle: Puzzle) -> Places? {
  var placeable = List<Int>()
  for at, request in puzzle.requests {
    if not request.shades.is_empty() { placeable.push(at) }
  }

  if placeable.size > max_requests or steps(puzzle, placeable.size) > max_steps { return none }
  sets = 1 << placeable.size
  weights =
    List.filled_by(sets, set => members(placeable, set).sum(at => puzzle.requests[at].kilos))

  // `costs` has the cheapest way to dye exactly each set in the shades so far, and `groups` has
  // which part of the set each shade took for that.
  var costs = List<Cost?>.filled(sets, none), groups = List<List<Int>>()
  costs[0] = Cost {}
  for shade, minimum in puzzle.minimums {
    takers = set_of(placeable, at => puzzle.requests[at].shades.has(shade))
    compromisers = set_of(placeable, at => puzzle.requests[at].favorite != shade)
    groups.push(add_vat(edit costs, weights, minimum, takers, compromisers))
  }

  var best = 0, best_worth = Worth {}
  for set, cost in costs {
    found = Worth { kilos: weights[set], cost: cost else continue }
    if found.beats(best_worth) { (best, best_worth) = (set, found) }
  }

  var places = Places.filled(puzzle.requests.size, none)
  for shade, group_of in reverse groups {
    for request in members(placeable, group_of[best]) { places[request] = shade }
    best -= group_of[best]
  }

  places
}

// A request that accepts a shade is in its vat, in an earlier one or in neither.
fn steps(puzzle: Puzzle, placeable: Int) -> Int {
  puzzle.takers.sum(takers => Int(3).pow(takers.size) << (placeable - takers.size))
}

// Lets `costs` use one more vat, and returns the group that it takes from each set.
fn add_vat(
  edit costs: List<Cost?>,
  weights: [Int],
  minimum: Int,
  takers: Int,
  compromisers: Int,
) -> List<Int> {
  var group_of = List.filled(costs.size, 0)

  // Going down, each set is built on before this vat has been added to it.
  for dyed in reverse 0..costs.size {
    Cost { compromises, vats } = costs[dyed] else continue
    free = takers & ~dyed
    var group = free
    while group != 0 {
      if weights[group] >= minimum {
        added = (group & compromisers).count_ones()
        cost = Cost { compromises: compromises + added, vats: vats + 1 }
        if costs[dyed | group] is not some(least) or cost < least {
          costs[dyed | group] = cost
          group_of[dyed | group] = group
        }
      }

      group = (group - 1) & free
    }
  }

  group_of
}

fn set_of(placeable: [Int], is_in: fn(Int) -> Bool) -> Int {
  var set = 0
  for bit, request in placeable {
    if is_in(request) { set |= 1 << bit }
  }

  set
}

fn members(placeable: [Int], set: Int) -> List<Int> {
  var found = List<Int>()
  for bit, request in placeable {
    if (set >> bit) & 1 == 1 { found.push(request) }
  }

  found
}

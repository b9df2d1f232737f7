// Looks for a good plan when there are too many to try. It disturbs a plan, mends the vats that
// this leaves short, and goes on from there unless that's worse. It counts steps and not time, and
// its seed is fixed, so a puzzle always gets the same answer.
import random { Rng }
import ./drafting { Draft }
import ./puzzle { Cost, Places, Puzzle, Worth }

// A step is one look at a request.
const max_steps = 20_000_000
const max_tries = 10_000

// After this many tries that lead nowhere, it goes on from a worse plan.
const patience = 300

// No rule depends on the exact numbers below. Others would give other plans, and allotting.tests
// measures how good those are.

// A shade may need the requests of more than one vat, but each that's closed is more to mend.
const max_rivals_closed = 2

// One try in this many opens no shade, since the better plan may be one with fewer vats.
const closing_only_odds = 8

// Mending can go round in circles, so it gives up after a number of pulls. That grows with the
// puzzle, whose vats then take more requests to fill.
const base_pulls = 30
const requests_per_extra_pull = 8

// This many of the last pulls stay put, or two vats would pass a request back and forth.
const pulls_remembered = 3

// Equally good pulls draw lots from this many, so that the next try can take another way.
const tie_breakers = 1_000

// `sweep` is the steps that it takes to look at each request for each of its shades.
type Search { rng: Rng, sweep: Int, steps: Int = 0 }

// Returns the best that it finds, and whether it knows that there's none better.
pub fn good_places(puzzle: Puzzle) -> (Places, Bool) {
  var best = Draft.from_the_board(puzzle)
  best.tidy(puzzle)
  var best_worth = worth(puzzle, best)

  ideal = ideal_worth(puzzle)
  sweep = puzzle.requests.sum(request => max(1, request.shades.size))
  var search = Search { rng: random.new(1), sweep }
  var current = copy best, current_worth = best_worth, idle_tries = 0
  for _ in 0..max_tries {
    if best_worth == ideal or search.steps > max_steps { break }
    idle_tries += 1
    least = if idle_tries > patience { Worth {} } else { current_worth }
    trial = search.varied(puzzle, current, least_kilos: least.kilos) else continue
    found = worth(puzzle, trial)
    if least.beats(found) { continue }
    if found != current_worth { idle_tries = 0 }
    if found.beats(best_worth) { (best, best_worth) = (copy trial, found) }
    (current, current_worth) = (trial, found)
  }

  (best.places, best_worth == ideal)
}

fn worth(puzzle: Puzzle, draft: Draft) -> Worth {
  var compromises = 0
  for at, place in draft.places {
    if place is not none and place != puzzle.requests[at].favorite { compromises += 1 }
  }

  vats = draft.is_open.count(it => it)
  Worth { kilos: draft.loads.sum(), cost: Cost { compromises, vats } }
}

// No plan does better than to dye every request that it could, each in its favorite if that's among
// the shades, with no vat besides those.
fn ideal_worth(puzzle: Puzzle) -> Worth {
  placeable = puzzle.requests.filter(it => not it.shades.is_empty())
  favorites = placeable.filter_map(it => it.favorite)
  Worth {
    kilos: placeable.sum(it => it.kilos),
    cost: Cost { compromises: placeable.size - favorites.size, vats: Set.of(favorites).size },
  }
}

// Returns a tidy plan that's near `draft`, or none if this try leads nowhere.
fn Search.varied(edit self, puzzle: Puzzle, take draft: Draft, least_kilos: Int) -> Draft? {
  @steps += @sweep
  @disturb(puzzle, edit draft)
  draft.place_left_over(puzzle)
  if draft.loads.sum() < least_kilos or not @mend(puzzle, edit draft) { return none }

  @steps += @sweep
  draft.tidy(puzzle)
  draft
}

// May close some vats that compete with a shade. Then it usually opens that shade, and moves in all
// whose favorite it is.
fn Search.disturb(edit self, puzzle: Puzzle, edit draft: Draft) {
  shade = @rng.below(puzzle.minimums.size)
  takers = puzzle.takers[shade]
  for _ in 0..@rng.below(max_rivals_closed + 1) {
    rival = draft.places[takers[@rng.below(takers.size)]] else continue
    draft.close(puzzle, rival)
  }

  if @rng.below(closing_only_odds) == 0 { return }
  draft.open(shade)
  for at in takers {
    if puzzle.requests[at].favorite == shade { draft.move(puzzle, at, shade) }
  }
}

// Pulls requests into short vats, even if that leaves others short, until the shortfall has reached
// vats with kilos to spare. Returns false if it gives up first.
fn Search.mend(edit self, puzzle: Puzzle, edit draft: Draft) -> Bool {
  vats = puzzle.shades().filter(shade => draft.is_open[shade])
  if vats.sum(shade => draft.spare(puzzle, shade)) < 0 { return false }

  var recent = List<Int>()
  for _ in 0..base_pulls + puzzle.requests.size / requests_per_extra_pull {
    @steps += vats.size
    short = @rng.choice(vats.filter(shade => draft.spare(puzzle, shade) < 0)) else return true
    request = @best_to_pull(puzzle, draft, short, recent) else return false
    draft.move(puzzle, request, short)
    recent.push(request)
    if recent.size > pulls_remembered { _ = recent.remove(0) }
  }

  false
}

// Prefers a request that lessens the total shortfall, and then one that costs no compromise.
fn Search.best_to_pull(edit self, puzzle: Puzzle, draft: Draft, short: Int, recent: [Int]) -> Int? {
  @steps += puzzle.takers[short].size
  needed = -draft.spare(puzzle, short)
  var best: Int? = none, least = (Int.max_value(), 0, 0, 0)
  for at in puzzle.takers[short] {
    from = draft.places[at] else panic("nobody who accepts an open vat is left over")
    if from == short or recent.has(at) { continue }
    request = puzzle.requests[at]
    opened = max(0, request.kilos - max(0, draft.spare(puzzle, from)))
    shortfall = opened - min(request.kilos, needed)
    compromises = Int(request.favorite == from) - Int(request.favorite == short)
    cost = (shortfall.clamp(-1, 1), compromises, shortfall, @rng.below(tie_breakers))
    if cost < least { (best, least) = (at, cost) }
  }

  best
}

import sim
import tasks
import ./drafting { Draft }
import ./matching { Candidate }
import ./helpers/demand { busy_season, Demand, drawn, Shape }

// ## The rules in NOTES.md, which call none of the planner's code

fn takes(wish: Wish, dye: Dye) -> Bool { wish.favorite == dye.id or wish.alternatives.has(dye.id) }
fn weight(wishes: [Wish]) -> Int { wishes.sum(wish => wish.kilos) }

// The board puts the fewest compromises first, and otherwise keeps the shades in order.
fn dyed_by_the_board(demand: Demand) -> Int {
  var dyes = copy demand.dyes, wishes = copy demand.wishes
  loop {
    suggested = dyes.filter_map(dye => {
      candidates = wishes
        .filter(it => takes(it, dye))
        .map(it => Candidate { id: it.id, kilos: it.kilos, is_compromise: it.favorite != dye.id })

      matching.suggest_group(candidates, dye.minimum).map(group => (copy dye.id, copy group))
    })

    board = suggested.sorted_by(((_, group)) => group.count(it => it.is_compromise))
    (shade_id, group) = board.first() else return weight(demand.wishes) - weight(wishes)
    dyes.retain(dye => dye.id != shade_id)
    invited = Set.of(group.map(member => copy member.id))
    wishes.retain(wish => not invited.has(wish.id))
  }
}

fn expect_the_rules_for_any_size(demand: Demand, plan: Allotment) {
  Allotment { groups, left_over, .. } = plan
  placed = groups.flat_map(group => copy group.members)
  expect (placed + left_over).sorted_by(it => copy it.id)
    == demand.wishes.sorted_by(it => copy it.id)
  expect Set.of(groups.map(group => copy group.dye.id)).size == groups.size
  for Group { dye, members } in groups {
    expect demand.dyes.has(dye) and weight(members) >= dye.minimum
    expect members.all(it => takes(it, dye)) and not left_over.any(it => takes(it, dye))
    spare = weight(members) - dye.minimum
    for member in members {
      if member.favorite == dye.id or member.kilos > spare { continue }
      expect not groups.any(group => group.dye.id == member.favorite)
    }
  }

  expect demand.dyes.all(dye => weight(left_over.filter(it => takes(it, dye))) < dye.minimum)
  expect weight(placed) >= dyed_by_the_board(demand)
}

type Shades = Int where 0 <= it <= 12
type Requests = Int where 0 <= it <= 60

test "a plan of any size keeps the rules" (seed: u32, shades: Shades, requests: Requests) {
  set_time_limit(5m)
  demand =
    drawn(seed, Shape { shades, requests, minimums: (1, 80), kilos: (1, 20), alternatives: (0, 3) })

  expect_the_rules_for_any_size(demand, allot(demand.dyes, demand.wishes))
}

// Weights are few here, so the order in which the board breaks ties matters.
test "the first draft dyes just what the board's groups would" (seed: u32) {
  demand = drawn(seed, Shape {
    shades: 6,
    requests: 20,
    minimums: (5, 9),
    kilos: (1, 3),
    alternatives: (0, 3),
  })

  draft = Draft.from_the_board(numbered(demand.dyes, demand.wishes))
  expect draft.loads.sum() == dyed_by_the_board(demand)
}

test "a short vat, or a request in a shade that it doesn't accept, never gets out" {
  dyes = [Dye { id: "ecru", minimum: 20 }]
  wishes = [wanting("a", 19, "ecru"), wanting("b", 1, "ink", ["ecru"]), wanting("c", 1, "ink")]
  expect grouped(dyes, wishes, [0, 0, none]).0 == [Group { dye: dyes[0], members: wishes[..2] }]

  sim.allow_panics(2)
  (short, unaccepted): (Places, Places) = ([0, none, none], [0, none, 0])
  for places in [short, unaccepted] {
    expect tasks.isolated(() => grouped(dyes, wishes, places)) fails e
      and "{e}" == "the work panicked"
  }
}

// ## The best plan

// The greater is the better.
type Worth = (Int, Int, Int)

fn worth(groups: [Group]) -> Worth {
  compromises = groups.sum(group => group.members.count(it => it.favorite != group.dye.id))
  (groups.sum(group => weight(group.members)), -compromises, -groups.size)
}

// Tries each request in each shade that it accepts, and left over.
fn best_worth(edit vats: List<Group>, wishes: [Wish]) -> Worth {
  wish = wishes.first() else {
    is_short = vats.any(vat => 0 < weight(vat.members) < vat.dye.minimum)
    return if is_short { (0, 0, 0) } else { worth(vats.filter(vat => not vat.members.is_empty())) }
  }

  var best = best_worth(edit vats, wishes[1..])
  for at in 0..vats.size {
    if not takes(wish, vats[at].dye) { continue }
    vats[at].members.push(wish)
    found = best_worth(edit vats, wishes[1..])
    if found > best { best = found }
    _ = vats[at].members.pop()
  }

  best
}

fn best_worth_of(demand: Demand) -> Worth {
  var vats = demand.dyes.map(dye => Group { dye, members: [] })
  best_worth(edit vats, demand.wishes)
}

type FewShades = Int where 0 <= it <= 8
type FewRequests = Int where 0 <= it <= 8

test "no way of placing a few requests beats the plan" (
  seed: u32,
  shades: FewShades,
  requests: FewRequests,
) {
  set_time_limit(2m)
  demand =
    drawn(seed, Shape { shades, requests, minimums: (1, 16), kilos: (1, 8), alternatives: (0, 3) })

  plan = allot(demand.dyes, demand.wishes)
  expect_the_rules_for_any_size(demand, plan)
  expect plan.is_known_best and worth(plan.groups) == best_worth_of(demand)
}

test "no way of placing 14 requests in 8 shades beats the plan" {
  set_time_limit(2m)
  demand = drawn(each(0..4), Shape {
    shades: 8,
    requests: 14,
    minimums: (15, 35),
    kilos: (4, 20),
    alternatives: (0, 2),
  })

  plan = allot(demand.dyes, demand.wishes)
  expect plan.is_known_best and worth(plan.groups) == best_worth_of(demand)
}

test "the plan is still the best when all 14 requests accept all 8 shades" {
  set_time_limit(2m)
  dyes = List.filled_by(8, at => Dye { id: "{at}", minimum: 2 })
  wishes = List.filled_by(14, at => Wish {
    id: "{at}",
    kilos: 1,
    favorite: "{at % 8}",
    alternatives: dyes.map(dye => copy dye.id).filter(id => id != "{at % 8}"),
  })

  // Six shades are the favorite of two. The other two requests needn't both compromise.
  plan = allot(dyes, wishes)
  expect plan.is_known_best and worth(plan.groups) == (14, -1, -7)
}

fn wanting(id: Str, kilos: Int, favorite: Str, alternatives: List<Text> = []) -> Wish {
  Wish { id, kilos, favorite, alternatives }
}

fn vats_of(plan: Allotment) -> List<(Text, Int)> {
  plan.groups.map(group => (copy group.dye.id, weight(group.members)))
}

test "compromises count before vats, and vats count too" {
  dyes = [
    Dye { id: "ecru", minimum: 20 },
    Dye { id: "slate", minimum: 20 },
    Dye { id: "ink", minimum: 60 },
  ]
  wishes = [
    wanting("a", 12, "ecru", ["slate"]),
    wanting("b", 12, "ecru", ["slate"]),
    wanting("c", 12, "slate", ["ecru"]),
    wanting("d", 12, "slate", ["ecru"]),
  ]
  (four, three) = (allot(dyes, wishes), allot(dyes, wishes[..3]))
  expect vats_of(four) == [("ecru", 24), ("slate", 24)] and worth(four.groups) == (48, 0, -2)
  expect vats_of(three) == [("ecru", 36)] and worth(three.groups) == (36, -1, -1)

  inky = allot(dyes, wishes.map(it => wanting(it.id, 12, "ink", ["ecru", "slate"])))
  expect worth(inky.groups) == (48, -4, -1) and inky.groups[0].dye.id is "ecru" | "slate"
}

test "two vats are filled when only one split of the requests does it" {
  dyes = [Dye { id: "ecru", minimum: 30 }, Dye { id: "slate", minimum: 30 }]
  either = [13, 11, 9, 7].map(kilos => wanting("{kilos}", kilos, "ecru", ["slate"]))
  plan = allot(dyes, either + [wanting("e", 10, "ecru"), wanting("s", 10, "slate")])
  expect vats_of(plan) == [("ecru", 30), ("slate", 30)] and worth(plan.groups) == (60, -2, -2)
  expect plan.groups.map(group => group.members.map(it => Int(it.kilos))).sorted()
    == [[11, 9, 10], [13, 7, 10]]
}

// ## The search

fn searched(demand: Demand) -> Allotment {
  fillable = could_be_filled(demand.dyes, demand.wishes)
  (places, is_known_best) = searching.good_places(numbered(fillable, demand.wishes))
  (groups, left_over) = grouped(fillable, demand.wishes, places)
  Allotment { groups, left_over, is_known_best }
}

test "the search nearly always finds the best plan, and never wrongly says that it has" {
  set_time_limit(2m)
  minimums = each((20, 50), (5, 25))
  var found = 0
  for seed in 0..50 {
    shape = Shape { shades: 8, requests: 14, minimums, kilos: (4, 20), alternatives: (0, 3) }
    demand = drawn(seed, shape)
    plan = searched(demand)
    expect_the_rules_for_any_size(demand, plan)
    is_best = worth(plan.groups) == worth(allot(demand.dyes, demand.wishes).groups)
    expect is_best or not plan.is_known_best
    if is_best { found += 1 }
  }

  expect found >= 48
}

test "a large plan is known to be the best if everyone can have their favorite" {
  dyes = [Dye { id: "ecru", minimum: 20 }, Dye { id: "slate", minimum: 20 }]
  wishes = List.filled_by(40, at => wanting("{at}", 1, dyes[at % 2].id, [dyes[1 - at % 2].id]))
  plan = allot(dyes, wishes + [wanting("odd", 9, "ink"), wanting("easy", 5, "ink", ["ecru"])])
  expect plan.is_known_best and worth(plan.groups) == (45, -1, -2)
  expect not allot(dyes, wishes[1..]).is_known_best
}

// A test counts CPU time in steps, so this doesn't depend on the machine.
test "30 shades are planned within two seconds, by the rules, and the same way each time" {
  set_time_limit(2m)
  largest = Shape { ..busy_season, requests: 2_000 }
  demand = drawn(
    1,
    each(
      busy_season,
      largest,
      Shape { ..largest, minimums: (600, 1_600) },
      Shape { ..largest, minimums: (600, 5_000), alternatives: (30, 30) },
      Shape { ..largest, minimums: (4_000, 5_000), kilos: (1, 5), alternatives: (30, 30) },
      Shape { ..largest, minimums: (60, 140), kilos: (1, 2), alternatives: (0, 6) },
      Shape { ..busy_season, requests: 14, minimums: (5, 30), alternatives: (30, 30) },
    ),
  )

  limits = tasks.Limits { cpu: :total(2s) }
  plan = tasks.isolated(limits: limits, () => allot(demand.dyes, demand.wishes))
  expect_the_rules_for_any_size(demand, plan)
  expect plan == allot(demand.dyes, demand.wishes)
}

test "in a busy season, the plan dyes a tenth more than the board's groups would" {
  demand = drawn(each(0..3), busy_season)
  expect worth(allot(demand.dyes, demand.wishes).groups).0 * 10 >= dyed_by_the_board(demand) * 11
}

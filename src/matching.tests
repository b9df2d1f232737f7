fn favorite(id: Str, kilos: Int) -> Candidate { Candidate { id, kilos, is_compromise: false } }
fn willing(id: Str, kilos: Int) -> Candidate { Candidate { id, kilos, is_compromise: true } }

fn suggested(candidates: [Candidate], minimum: Int) -> Text? {
  suggest_group(candidates, minimum).map(group => group.map(member => copy member.id).join(" "))
}

expect suggested([], 1) is none
expect suggested([favorite("a", 20), willing("b", 9)], 30) is none
expect suggested([favorite("a", 20), willing("b", 10)], 30) == "a b"
expect suggested([favorite("a", 30), favorite("b", 1), willing("c", 50)], 30) == "a b"

expect suggested([willing("a", 5), willing("b", 5), willing("c", 10), favorite("d", 20)], 30)
  == "d c"

expect suggested([willing("a", 30), willing("b", 30)], 30) == "a"

type Weight = Int where 1 <= it <= 20
type Minimum = Int where 1 <= it <= 60
type Wishes = List<(Weight, Bool)> where it.size <= 8

// Tries every group there is.
fn fewest_compromises(candidates: [Candidate], minimum: Int) -> Int? {
  var counts = List<Int>()
  for members in 0..(1 << candidates.size) {
    var kilos = 0, compromises = 0
    for i, candidate in candidates {
      if (members >> i) & 1 == 0 { continue }
      kilos += candidate.kilos
      if candidate.is_compromise { compromises += 1 }
    }

    if kilos >= minimum { counts.push(compromises) }
  }

  counts.min()
}

test "no group fills the vat with fewer compromises, and no favorite is left out" (
  wishes: Wishes,
  minimum: Minimum,
) {
  candidates = List.filled_by(wishes.size, i => Candidate {
    id: "{i}",
    kilos: wishes[i].0,
    is_compromise: wishes[i].1,
  })

  group = suggest_group(candidates, minimum)
  expect group?.count(member => member.is_compromise) == fewest_compromises(candidates, minimum)
  if group is some(members) {
    expect candidates.all(candidate => candidate.is_compromise or members.has(candidate))
  }
}

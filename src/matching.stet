// Works out whom a shade needs to fill its vat. Nothing here knows about the store or about names.
part proofs/matching

import ./rows { Kilos }

// A request that accepts the shade. It's a compromise if the shade isn't its favorite.
pub data Candidate { id: Text, kilos: Kilos, is_compromise: Bool }

pub fn total(candidates: [Candidate]) -> Int { candidates.sum(candidate => candidate.kilos) }

// Returns everyone whose favorite the shade is, and the fewest others who bring them up to
// `minimum`. It's none if all of them together fall short. Of two that weigh the same, the earlier
// one is chosen.
pub fn suggest_group(candidates: [Candidate], minimum: Kilos) -> List<Candidate>? {
  claim (result is none) == (candidates.sum(candidate => candidate.kilos) < minimum)
  claim if result is some(chosen) { chosen.sum(candidate => candidate.kilos) >= minimum }

  // No favorite is left out, nobody else is made up, and no request comes twice.
  claim if result is some(chosen) {
    every candidate in candidates { candidate.is_compromise or chosen.has(candidate) }
  }

  claim if result is some(chosen) {
    every member in chosen { candidates.has(member) }
  }

  claim if result is some(chosen) and candidates.all_distinct(it => it.id) {
    chosen.all_distinct(it => it.id)
  }

  // Whichever requests a planner might choose instead, if they fill the vat, then at least as many
  // have to compromise.
  claim if result is some(chosen) {
    every ids: List<Text> {
      if kilos_among(candidates, ids) >= minimum {
        chosen.count(it => it.is_compromise) <= compromises_among(candidates, ids)
      }
    }
  }

  proof each_counts_once(candidates)
  var group = candidates.filter(candidate => not candidate.is_compromise)
  var kilos = total(group)
  spec favorites = group

  // Taking the largest first is what asks the fewest to compromise.
  willing =
    candidates.filter(candidate => candidate.is_compromise).sorted_by(candidate => -candidate.kilos)
  proof each_comes_once(candidates, willing)
  for at, candidate in willing {
    invariant kilos == group.sum(it => it.kilos)
    invariant kilos + willing[at..].sum(it => it.kilos) == candidates.sum(it => it.kilos)
    invariant identical(group[..], favorites[..] + willing[..at])
    invariant identical(group[..], (favorites[..] + willing[..])[..favorites.size + at])
    invariant group.count(it => it.is_compromise) == at
    invariant every ids: List<Text> {
      if kilos_among(candidates, ids) >= minimum { at <= compromises_among(candidates, ids) }
    }

    if kilos >= minimum { return group }
    prove every ids: List<Text> {
      if compromises_among(candidates, ids) <= at { kilos_among(candidates, ids) <= kilos }
    } by {
      none_does_better(candidates, willing, at, ids)
    }

    group.push(candidate)
    kilos += candidate.kilos
  }

  if kilos >= minimum { group } else { none }
}

spec fn kilos_among(candidates: [Candidate], ids: [Text]) -> Int {
  candidates.sum(it => if ids.has(it.id) { it.kilos } else { 0 })
}

spec fn compromises_among(candidates: [Candidate], ids: [Text]) -> Int {
  candidates.count(it => it.is_compromise and ids.has(it.id))
}

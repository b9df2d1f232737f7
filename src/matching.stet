// Works out whom a shade needs to fill its vat. Nothing here knows about the store or about names.
import ./rows { Kilos }

// A request that accepts the shade. It's a compromise if the shade isn't its favorite.
pub data Candidate { id: Text, kilos: Kilos, is_compromise: Bool }

pub fn total(candidates: [Candidate]) -> Int { candidates.sum(candidate => candidate.kilos) }

// Returns everyone whose favorite the shade is, and the fewest others who bring them up to
// `minimum`. It's none if all of them together fall short. Of two that weigh the same, the earlier
// one is chosen.
pub fn suggest_group(candidates: [Candidate], minimum: Kilos) -> List<Candidate>? {
  claim (result is none) == (candidates.sum(candidate => candidate.kilos) < minimum)
  claim if result is some(chosen) { chosen.sum(candidate => candidate.kilos) >= minimum }

  proof each_counts_once(candidates)
  var group = candidates.filter(candidate => not candidate.is_compromise)
  var kilos = total(group)

  // Taking the largest first is what asks the fewest to compromise.
  willing =
    candidates.filter(candidate => candidate.is_compromise).sorted_by(candidate => -candidate.kilos)
  for at, candidate in willing {
    invariant kilos == group.sum(it => it.kilos)
    invariant kilos + willing[at..].sum(it => it.kilos) == candidates.sum(it => it.kilos)

    if kilos >= minimum { return group }
    group.push(candidate)
    kilos += candidate.kilos
  }

  if kilos >= minimum { group } else { none }
}

proof fn each_counts_once(candidates: [Candidate]) {
  claim candidates.sum(it => it.kilos)
    == candidates.filter(it => not it.is_compromise).sum(it => it.kilos)
      + candidates.filter(it => it.is_compromise).sum(it => it.kilos)

  if candidates.size > 0 { each_counts_once(candidates[..candidates.size - 1]) }
}

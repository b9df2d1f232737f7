// The lemmas behind `suggest_group`'s claims.
part of matching

proof fn each_counts_once(candidates: [Candidate]) {
  claim candidates.sum(it => it.kilos)
    == candidates.filter(it => not it.is_compromise).sum(it => it.kilos)
      + candidates.filter(it => it.is_compromise).sum(it => it.kilos)

  if candidates.size > 0 { each_counts_once(candidates[..candidates.size - 1]) }
}

proof fn each_comes_once(candidates: [Candidate], willing: [Candidate]) {
  require is_permutation(willing, candidates.filter(it => it.is_compromise))

  claim (candidates.filter(it => not it.is_compromise) + willing).all_distinct(it => it.id)
    == candidates.all_distinct(it => it.id)

  favorites = candidates.filter(it => not it.is_compromise)
  unsorted = favorites + candidates.filter(it => it.is_compromise)
  permutation_partition(candidates, it => not it.is_compromise, it => it.is_compromise)
  prove is_permutation(favorites + willing, unsorted)
  permutation_distinct(unsorted, candidates, it => it.id)
  permutation_distinct(favorites + willing, unsorted, it => it.id)
}

// No group with up to `count` compromises outweighs the favorites and the `count` largest others.
proof fn none_does_better(candidates: [Candidate], willing: [Candidate], count: Int, ids: [Text]) {
  require is_permutation(willing, candidates.filter(it => it.is_compromise))
  require is_largest_first(willing), 0 <= count <= willing.size

  claim if compromises_among(candidates, ids) <= count {
    kilos_among(candidates, ids)
      <= candidates.filter(it => not it.is_compromise).sum(it => it.kilos)
        + willing[..count].sum(it => it.kilos)
  }

  unsorted = candidates.filter(it => it.is_compromise)
  favorites_apart(candidates, ids)
  permutation_sum(willing, unsorted, it => if ids.has(it.id) { it.kilos } else { 0 })
  prove compromises_among(willing, ids) == compromises_among(unsorted, ids)
  prove every it in willing { it.is_compromise }
  the_largest_weigh_most(willing, count, ids)
}

proof fn favorites_apart(candidates: [Candidate], ids: [Text]) {
  claim kilos_among(candidates, ids)
    <= candidates.filter(it => not it.is_compromise).sum(it => it.kilos)
      + kilos_among(candidates.filter(it => it.is_compromise), ids)
  claim compromises_among(candidates, ids)
    == compromises_among(candidates.filter(it => it.is_compromise), ids)

  if candidates.size > 0 { favorites_apart(candidates[..candidates.size - 1], ids) }
}

proof fn the_largest_weigh_most(willing: [Candidate], count: Int, ids: [Text]) {
  require every it in willing { it.is_compromise }
  require is_largest_first(willing), 0 <= count <= willing.size

  claim if compromises_among(willing, ids) <= count {
    kilos_among(willing, ids) <= willing[..count].sum(it => it.kilos)
  }

  if willing.size > 0 {
    rest = willing[..willing.size - 1]
    if count > 0 { the_largest_weigh_most(rest, count - 1, ids) }
    if count < willing.size { the_largest_weigh_most(rest, count, ids) }
  }
}

spec fn is_largest_first(willing: [Candidate]) -> Bool {
  every j in 0..willing.size {
    every i in 0..j { willing[i].kilos >= willing[j].kilos }
  }
}

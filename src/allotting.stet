// Shares requests out among the shades' vats. Nothing here knows about the store or about names.
import ./exact
import ./puzzle { Entry, Places, Puzzle }
import ./rows { Kilos }
import ./searching

// A shade that can be planned with.
pub data Dye { id: Text, minimum: Kilos }

// A request. `favorite` and `alternatives` are shades' ids, which needn't be among those planned
// with.
pub data Wish { id: Text, kilos: Kilos, favorite: Text, alternatives: List<Text> }

pub data Group { dye: Dye, members: List<Wish> }

pub fn Group.ids(self) -> List<Text> { @members.map(wish => copy wish.id) }

// If `is_known_best` is false, there may or may not be a better one.
pub data Allotment { groups: List<Group>, left_over: List<Wish>, is_known_best: Bool }

// `dyes` are in the order that they were listed and `wishes` oldest first, as on the board.
pub fn allot(dyes: [Dye], wishes: [Wish]) -> Allotment {
  claim every group in result.groups { is_sound(group, dyes, wishes) }
  claim if wishes.all_distinct(it => it.id) { share_nobody(result.groups) }

  fillable = could_be_filled(dyes, wishes)
  prove every dye in fillable { dyes.has(dye) }
  (places, is_known_best) = solve(numbered(fillable, wishes))
  (groups, left_over) = grouped(fillable, wishes, places)
  Allotment { groups, left_over, is_known_best }
}

spec fn is_sound(group: Group, dyes: [Dye], wishes: [Wish]) -> Bool {
  dyes.has(group.dye)
    and group.members.sum(it => it.kilos) >= group.dye.minimum
    and every member in group.members {
      wishes.has(member)
        and (member.favorite == group.dye.id or member.alternatives.has(group.dye.id))
    }
}

// No request is in a vat twice, or in two of them.
spec fn share_nobody(groups: [Group]) -> Bool {
  every j in 0..groups.size {
    groups[j].members.all_distinct(it => it.id) and every i in 0..j {
      every a in groups[i].members {
        every b in groups[j].members { a.id != b.id }
      }
    }
  }
}

fn solve(puzzle: Puzzle) -> (Places, Bool) {
  if exact.best_places(puzzle) is some(best) { (best, true) } else { searching.good_places(puzzle) }
}

fn could_be_filled(dyes: [Dye], wishes: [Wish]) -> List<Dye> {
  var wanted = Map<Text, Int>()
  for wish in wishes {
    wanted.get_or_insert(wish.favorite, 0) += wish.kilos
    for id in wish.alternatives { wanted.get_or_insert(id, 0) += wish.kilos }
  }

  dyes.filter(dye => wanted.get(dye.id) is some(kilos) and kilos >= dye.minimum)
}

fn numbered(dyes: [Dye], wishes: [Wish]) -> Puzzle {
  var positions = Map<Text, Int>()
  for at, dye in dyes { positions[dye.id] = at }
  requests = wishes.map(wish => Entry {
    kilos: wish.kilos,
    favorite: positions.get(wish.favorite),
    shades: (wish.alternatives + [wish.favorite]).filter_map(id => copy positions.get(id)),
  })

  Puzzle(dyes.map(dye => Int(dye.minimum)), requests)
}

// Whichever way the places were found, they only get out through these checks.
fn grouped(dyes: [Dye], wishes: [Wish], places: Places) -> (List<Group>, List<Wish>) {
  claim every group in result.0 { is_sound(group, dyes, wishes) }
  claim if wishes.all_distinct(it => it.id) { share_nobody(result.0) }

  var groups = List<Group>()
  for shade, dye in dyes {
    invariant every group in groups { is_sound(group, dyes, wishes) }
    invariant if wishes.all_distinct(it => it.id) { share_nobody(groups) }
    invariant every group in groups {
      every member in group.members {
        any at in 0..wishes.size {
          wishes[at] == member and places[at] is some(it) and it < shade
        }
      }
    }

    members = placed_in(wishes, places, shade)
    if members.is_empty() { continue }
    if members.sum(it => it.kilos) < dye.minimum { panic("a planned vat is short") }
    if not members.all(it => it.favorite == dye.id or it.alternatives.has(dye.id)) {
      panic("a request is planned in a shade that it doesn't accept")
    }

    groups.push(Group { dye, members })
  }

  (groups, placed_in(wishes, places, none))
}

fn placed_in(wishes: [Wish], places: Places, place: Int?) -> List<Wish> {
  claim every member in result {
    any i in 0..wishes.size { wishes[i] == member and places[i] == place }
  }

  claim if wishes.all_distinct(it => it.id) { result.all_distinct(it => it.id) }

  var found = List<Wish>()
  for at, wish in wishes {
    invariant every member in found {
      any i in 0..at { wishes[i] == member and places[i] == place }
    }

    invariant if wishes.all_distinct(it => it.id) { found.all_distinct(it => it.id) }

    if places[at] == place { found.push(wish) }
  }

  found
}

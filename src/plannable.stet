// Chooses the shades and the requests that a plan is made from.
import ./allotting { Dye, Wish }
import ./answers { Offer }
import ./rows { Request }
import ./shades { Shade }
import ./state { State }

pub fn can_plan_shade(db: State, id: Str) -> Bool {
  db.shades.get(id)?.is_retired == false and db.gathering_batch(id) is none
}

pub type Availability = free | yet_to_answer | unavailable

pub fn availability(db: State, id: Str, request: Request) -> Availability {
  claim (result is :unavailable)
    == (request.batch_id is not none or db.disabled.row(request.label_id) is not none)
  claim if result is not :unavailable {
    (result is :yet_to_answer) == any batch_id: Text { is_awaited(db, batch_id, id, request) }
  }

  if request.batch_id is not none or db.disabled.has(request.label_id) { return :unavailable }
  for (batch_id, _) in db.invitations_for(id) {
    batch = db.saved_batch(batch_id)
    if batch.status is :gathering
        and Offer(db, batch_id, batch.shade_id, id, request).answer is :waiting {
      return :yet_to_answer
    }
  }

  :free
}

spec fn is_awaited(db: State, batch_id: Str, id: Str, request: Request) -> Bool {
  db.invitations.row((batch_id, id))?.is_declined == false
    and db.batches.row(batch_id) is some(batch)
    and batch.status is :gathering
    and request.accepts(batch.shade_id)
}

// Gives them oldest first, and how many were set aside.
pub fn wishes_to_plan(db: State) -> (List<Wish>, Int) {
  claim every wish in result.0 { is_free(db, wish.id) and is_as_saved(db, wish) }
  claim every id: Text {
    if is_free(db, id) { result.0.any(wish => wish.id == id) }
  }

  var wishes = List<Wish>(), set_aside = 0
  uncommitted = db.requests.all_by(it => it.uncommitted).to_list()
  for done, (id, request) in uncommitted {
    invariant every wish in wishes { is_free(db, wish.id) and is_as_saved(db, wish) }
    invariant every i in 0..done {
      if is_free(db, uncommitted[i].0) { wishes.any(wish => wish.id == uncommitted[i].0) }
    }

    match availability(db, id, request) {
      :free => wishes.push(wish_of(id, request))
      :yet_to_answer => set_aside += 1
      :unavailable => {}
    }
  }

  wishes.sort_by(wish => copy wish.id)
  (wishes, set_aside)
}

spec fn is_free(db: State, id: Str) -> Bool {
  db.requests.row(id) is some(request)
    and request.batch_id is none
    and db.disabled.row(request.label_id) is none
    and not any batch_id: Text { is_awaited(db, batch_id, id, request) }
}

spec fn is_as_saved(db: State, wish: Wish) -> Bool {
  db.requests.row(wish.id) is some(request)
    and wish.kilos == request.kilos
    and wish.favorite == request.favorite
    and wish.alternatives == request.alternatives
}

pub fn dye_of(shade: Shade) -> Dye { Dye { id: shade.id, minimum: shade.minimum } }

pub fn wish_of(id: Str, request: Request) -> Wish {
  Wish { id, kilos: request.kilos, favorite: request.favorite, alternatives: request.alternatives }
}

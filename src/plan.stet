// The mill's plan: which vats to run across all the shades, and which requests go in each.
import calls { Seen }
import codec
import fields
import sha256
import extra/text_order
import server/backend { Staff, Tx, User }
import ./allotting { Dye, Group, Wish }
import ./answers { Offer }
import ./board { Vat, Who }
import ./planning { ReplyDays }
import ./rows { Invitation, Kilos, Request, Terms }
import ./shades { Shade }
import ./state { State }

// `shades` has all that can be planned with, even those that were left out. They and the vats are
// in order of name. `set_aside` counts the requests that are yet to answer an invitation.
// `proposals` has one for each vat, and is what `send` takes.
pub data Plan {
  shades: List<Shade>,
  vats: List<Vat>,
  left_over: List<LeftOver>,
  set_aside: Int,
  is_known_best: Bool,
  proposals: List<Proposal>,
}

// A vat as the planner saw it. `basis` is a hash of its minimum and its requests' kilos and shades,
// since 2,000 requests' shades could be more than a call may carry.
pub data Proposal { shade_id: Text, request_ids: List<Text>, basis: Text }

pub data VatTerms { shade_id: Text, terms: Terms }

pub data LeftOver { key id: Text, label: Text, purpose: Text, kilos: Kilos, favorite: Shade }

pub LeftOver is fields.Fields

// `left_out` has shades' ids.
export query work_out(staff: Staff, db: State, left_out: List<Text>) -> Plan {
  planner = User.of_staff(staff)
  var offered = shades.list(planner, db).filter(shade => can_plan_shade(db, shade.id))
  dyes = offered.filter(shade => not left_out.has(shade.id)).map(dye_of)
  (wishes, set_aside) = wishes_to_plan(db)
  allotment = allotting.allot(dyes, wishes)
  var groups = copy allotment.groups
  text_order.sort_by(edit groups, group => Shade.with_id(db, group.dye.id).name)
  text_order.sort_by(edit offered, shade => shade.name)
  Plan {
    shades: offered,
    vats: groups.map(
      group => Vat.planned(db, planner, Shade.with_id(db, group.dye.id), group.ids())
    ),
    left_over: allotment.left_over.map(wish => LeftOver(db, planner, wish)),
    set_aside,
    is_known_best: allotment.is_known_best,
    proposals: groups.map(group => Proposal(group)),
  }
}

// Starts a batch for each vat, in order, and returns their ids. It's one change, so a refusal
// leaves none of them.
export mutation send(
  _: Staff,
  edit db: State,
  edit tx: Tx,
  seen: Seen<List<Proposal>>,
  terms: List<VatTerms>,
  days: ReplyDays,
) -> List<Text> {
  claim if succeeds {
    result.size == seen.value.size and were_started(old db, db, seen.value, result, terms)
  }

  proposals = seen.value
  if proposals.is_empty() { fail calls.invalid("There's no vat to send.") }
  request_ids = proposals.flat_map(proposal => copy proposal.request_ids)
  if Set.of(request_ids).size < request_ids.size {
    fail calls.invalid("That plan has a request twice.")
  }

  seen.check_unchanged(
    proposals.filter_map(proposal => proposal.as_it_is_now(db)),
    message: "Nothing was sent, since a request or a shade in that plan has changed.",
  )

  var batch_ids = List<Text>()
  for done, proposal in proposals {
    invariant batch_ids.size == done and were_started(old db, db, proposals, batch_ids, terms)
    invariant every ids: (Text, Text) {
      identical(db.invitations.row(ids), (old db.invitations).row(ids))
        or ((old db.invitations).row(ids) is none and db.invitations.row(ids) == Invitation {})
    }

    invariant every id: Text {
      identical(db.batches.row(id), (old db.batches).row(id))
        or ((old db.batches).row(id) is none
          and db.batches.row(id) is some(batch)
          and batch.status is :gathering
          and batch.kilos == 0)
    }

    written = terms.first_where(it => it.shade_id == proposal.shade_id)
      else fail calls.invalid("One of those vats has no terms.")
    batch_id = planning.start_batch(
      edit db,
      edit tx,
      proposal.shade_id,
      proposal.request_ids,
      days,
      written.terms,
    )
    batch_ids.push(batch_id)
  }

  batch_ids
}

// Each of `batch_ids` is a new batch for the proposal at its position, and the invitations that
// were added are exactly those proposals'.
spec fn were_started(
  before: State,
  after: State,
  proposals: [Proposal],
  batch_ids: [Text],
  terms: [VatTerms],
) -> Bool {
  batch_ids.size <= proposals.size
    and (every at in 0..batch_ids.size {
      before.batches.row(batch_ids[at]) is none
        and after.batches.row(batch_ids[at]) is some(batch)
        and batch.shade_id == proposals[at].shade_id
        and terms.has(VatTerms { shade_id: batch.shade_id, terms: batch.terms })
        and every earlier in 0..at { batch_ids[earlier] != batch_ids[at] }
    })
    and every ids: (Text, Text) {
      (after.invitations.row(ids) is not none)
        == (before.invitations.row(ids) is not none or any at in 0..batch_ids.size {
          batch_ids[at] == ids.0 and proposals[at].request_ids.has(ids.1)
        })
    }
}

// The order of a request's other shades means nothing.
fn Proposal.new(group: Group) -> Proposal {
  asked =
    group.members.map(it => Text("{it.kilos} {it.favorite} {it.alternatives.sorted().join(" ")}"))
  Proposal {
    shade_id: group.dye.id,
    request_ids: group.ids(),
    basis: codec.hex(sha256.sha256("{group.dye.minimum}\n{asked.join("\n")}")),
  }
}

// Returns none if its shade or one of its requests can no longer be planned with.
fn Proposal.as_it_is_now(self, db: State) -> Proposal? {
  if not can_plan_shade(db, @shade_id) { return none }
  var members = List<Wish>()
  for id in @request_ids {
    request = try db.requests.get(id)
    if availability(db, id, request) is not :free { return none }
    members.push(wish_of(id, request))
  }

  Proposal(Group { dye: dye_of(Shade.with_id(db, @shade_id)), members })
}

// ## What it plans with

fn can_plan_shade(db: State, id: Str) -> Bool {
  db.shades.get(id)?.is_retired == false and db.gathering_batch(id) is none
}

type Availability = free | yet_to_answer | unavailable

fn availability(db: State, id: Str, request: Request) -> Availability {
  claim (result is :unavailable)
    == (request.batch_id is not none or db.disabled.row(request.label_id) is not none)
  claim if result is not :unavailable {
    (result is :yet_to_answer) == any batch_id: Text { is_awaited(db, batch_id, id, request) }
  }

  if request.batch_id is not none or db.disabled.has(request.label_id) { return :unavailable }
  for (batch_id, _) in db.invitations_for(id) {
    batch = db.saved_batch(batch_id)
    if batch.status is :gathering
        and Offer(db, batch_id, batch.shade_id, id, request).answer is :waiting {
      return :yet_to_answer
    }
  }

  :free
}

spec fn is_awaited(db: State, batch_id: Str, id: Str, request: Request) -> Bool {
  db.invitations.row((batch_id, id))?.is_declined == false
    and db.batches.row(batch_id) is some(batch)
    and batch.status is :gathering
    and request.accepts(batch.shade_id)
}

// Gives them oldest first, and how many were set aside.
fn wishes_to_plan(db: State) -> (List<Wish>, Int) {
  claim every wish in result.0 { is_free(db, wish.id) and is_as_saved(db, wish) }
  claim every id: Text {
    if is_free(db, id) { result.0.any(wish => wish.id == id) }
  }

  var wishes = List<Wish>(), set_aside = 0
  uncommitted = db.requests.all_by(it => it.uncommitted).to_list()
  for done, (id, request) in uncommitted {
    invariant every wish in wishes { is_free(db, wish.id) and is_as_saved(db, wish) }
    invariant every i in 0..done {
      if is_free(db, uncommitted[i].0) { wishes.any(wish => wish.id == uncommitted[i].0) }
    }

    match availability(db, id, request) {
      :free => wishes.push(wish_of(id, request))
      :yet_to_answer => set_aside += 1
      :unavailable => {}
    }
  }

  wishes.sort_by(wish => copy wish.id)
  (wishes, set_aside)
}

spec fn is_free(db: State, id: Str) -> Bool {
  db.requests.row(id) is some(request)
    and request.batch_id is none
    and db.disabled.row(request.label_id) is none
    and not any batch_id: Text { is_awaited(db, batch_id, id, request) }
}

spec fn is_as_saved(db: State, wish: Wish) -> Bool {
  db.requests.row(wish.id) is some(request)
    and wish.kilos == request.kilos
    and wish.favorite == request.favorite
    and wish.alternatives == request.alternatives
}

fn dye_of(shade: Shade) -> Dye { Dye { id: shade.id, minimum: shade.minimum } }

fn wish_of(id: Str, request: Request) -> Wish {
  Wish { id, kilos: request.kilos, favorite: request.favorite, alternatives: request.alternatives }
}

// ## What the planner is shown

fn LeftOver.new(db: State, planner: User, wish: Wish) -> LeftOver {
  Who { label, purpose, .. } = board.who(db, planner, wish.id, db.saved_request(wish.id))
    else panic("the mill sees who made every request")
  LeftOver {
    id: wish.id,
    label,
    purpose,
    kilos: wish.kilos,
    favorite: Shade.with_id(db, wish.favorite),
  }
}

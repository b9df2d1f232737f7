// The mill's plan: which vats to run across all the shades, and which requests go in each.
import calls { Seen }
import codec
import fields
import sha256
import extra/text_order
import server/backend { Staff, Tx, User }
import ./allotting { Dye, Group, Wish }
import ./answers { Offer }
import ./board { Share, Vat, Who }
import ./planning { ReplyDays }
import ./rows { Kilos, Request, Terms }
import ./shades { Shade }
import ./state { State }

// `shades` has all that can be planned with, even those that were left out. They and the vats are
// in order of name. `set_aside` counts the requests that are yet to answer an invitation.
// `proposals` has one for each vat, and is what `send` takes.
pub data Plan {
  shades: List<Shade>,
  vats: List<Vat>,
  left_over: List<LeftOver>,
  set_aside: Int,
  is_known_best: Bool,
  proposals: List<Proposal>,
}

// A vat as the planner saw it. `basis` is a hash of its minimum and its requests' kilos and shades,
// since 2,000 requests' shades could be more than a call may carry.
pub data Proposal { shade_id: Text, request_ids: List<Text>, basis: Text }

pub data VatTerms { shade_id: Text, terms: Terms }

pub data LeftOver { key id: Text, label: Text, purpose: Text, kilos: Kilos, favorite: Shade }

pub LeftOver is fields.Fields

// `left_out` has shades' ids.
export query work_out(staff: Staff, db: State, left_out: List<Text>) -> Plan {
  planner = User.of_staff(staff)
  var offered = shades.list(planner, db).filter(shade => can_plan_shade(db, shade.id))
  dyes = offered.filter(shade => not left_out.has(shade.id)).map(dye_of)
  (wishes, set_aside) = wishes_to_plan(db)
  allotment = allotting.allot(dyes, wishes)
  var groups = copy allotment.groups
  text_order.sort_by(edit groups, group => Shade.with_id(db, group.dye.id).name)
  text_order.sort_by(edit offered, shade => shade.name)
  Plan {
    shades: offered,
    vats: groups.map(group => planned_vat(db, planner, group)),
    left_over: allotment.left_over.map(wish => LeftOver(db, planner, wish)),
    set_aside,
    is_known_best: allotment.is_known_best,
    proposals: groups.map(group => Proposal(group)),
  }
}

// Starts a batch for each vat, in order. It's one change, so a refusal leaves none of them.
export mutation send(
  _: Staff,
  edit db: State,
  edit tx: Tx,
  seen: Seen<List<Proposal>>,
  terms: List<VatTerms>,
  days: ReplyDays,
) {
  proposals = seen.value
  if proposals.is_empty() { fail calls.invalid("There's no vat to send.") }
  request_ids = proposals.flat_map(proposal => copy proposal.request_ids)
  if Set.of(request_ids).size < request_ids.size {
    fail calls.invalid("That plan has a request twice.")
  }

  seen.check_unchanged(
    proposals.filter_map(proposal => proposal.as_it_is_now(db)),
    message: "Nothing was sent, since a request or a shade in that plan has changed.",
  )

  for proposal in proposals {
    written = terms.first_where(it => it.shade_id == proposal.shade_id)
      else fail calls.invalid("One of those vats has no terms.")
    _ = planning.start_batch(
      edit db,
      edit tx,
      proposal.shade_id,
      proposal.request_ids,
      days,
      written.terms,
    )
  }
}

// The order of a request's other shades means nothing.
fn Proposal.new(group: Group) -> Proposal {
  asked =
    group.members.map(it => Text("{it.kilos} {it.favorite} {it.alternatives.sorted().join(" ")}"))
  Proposal {
    shade_id: group.dye.id,
    request_ids: group.members.map(wish => copy wish.id),
    basis: codec.hex(sha256.sha256("{group.dye.minimum}\n{asked.join("\n")}")),
  }
}

// Returns none if its shade or one of its requests can no longer be planned with.
fn Proposal.as_it_is_now(self, db: State) -> Proposal? {
  if not can_plan_shade(db, @shade_id) { return none }
  var members = List<Wish>()
  for id in @request_ids {
    request = try db.requests.get(id)
    if availability(db, id, request) is not :free { return none }
    members.push(wish_of(id, request))
  }

  Proposal(Group { dye: dye_of(Shade.with_id(db, @shade_id)), members })
}

// ## What it plans with

fn can_plan_shade(db: State, id: Str) -> Bool {
  db.shades.get(id)?.is_retired == false and db.gathering_batch(id) is none
}

type Availability = free | yet_to_answer | unavailable

fn availability(db: State, id: Str, request: Request) -> Availability {
  if request.batch_id is not none or db.disabled.has(request.label_id) { return :unavailable }
  for (batch_id, _) in db.invitations_for(id) {
    batch = db.batches.get(batch_id) else panic("a batch is never removed")
    if batch.status is :gathering
        and Offer(db, batch_id, batch.shade_id, id, request).answer is :waiting {
      return :yet_to_answer
    }
  }

  :free
}

// Gives them oldest first, and how many were set aside.
fn wishes_to_plan(db: State) -> (List<Wish>, Int) {
  var wishes = List<Wish>(), set_aside = 0
  for (id, request) in db.requests.all_by(it => it.uncommitted).to_list() {
    match availability(db, id, request) {
      :free => wishes.push(wish_of(id, request))
      :yet_to_answer => set_aside += 1
      :unavailable => {}
    }
  }

  wishes.sort_by(wish => copy wish.id)
  (wishes, set_aside)
}

fn dye_of(shade: Shade) -> Dye { Dye { id: shade.id, minimum: shade.minimum } }

fn wish_of(id: Str, request: Request) -> Wish {
  Wish { id, kilos: request.kilos, favorite: request.favorite, alternatives: request.alternatives }
}

// ## What the planner is shown

fn planned_vat(db: State, planner: User, group: Group) -> Vat {
  shares = group.members.map(wish => Share {
    who: who(db, planner, wish.id),
    kilos: wish.kilos,
    prefers: if wish.favorite == group.dye.id { none } else { Shade.with_id(db, wish.favorite) },
    standing: :suggested,
  })

  Vat {
    shade: Shade.with_id(db, group.dye.id),
    outlook: :fills(shares.count(share => share.prefers is not none)),
    kilos: shares.sum(share => share.kilos),
    shares: shares.sorted_by(share => (share.prefers is not none, -share.kilos)),
    batch_id: none,
  }
}

fn LeftOver.new(db: State, planner: User, wish: Wish) -> LeftOver {
  Who { label, purpose, .. } = who(db, planner, wish.id)
  LeftOver {
    id: wish.id,
    label,
    purpose,
    kilos: wish.kilos,
    favorite: Shade.with_id(db, wish.favorite),
  }
}

fn who(db: State, planner: User, request_id: Str) -> Who {
  request = db.requests.get(request_id) else panic("it has just been planned with")
  board.who(db, planner, request_id, request) else panic("the mill sees who made every request")
}

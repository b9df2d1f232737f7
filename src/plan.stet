// The mill's plan: which vats to run across all the shades, and which requests go in each.
import fields
import extra/text_order
import server/backend { Staff, User }
import ./allotting { Dye, Group, Wish }
import ./answers { Offer }
import ./board { Share, Vat, Who }
import ./rows { Kilos, Request }
import ./shades { Shade }
import ./state { State }

// `shades` has all that can be planned with, even those that were left out. They and the vats are
// in order of name. `set_aside` counts the requests that are yet to answer an invitation.
pub data Plan {
  shades: List<Shade>,
  vats: List<Vat>,
  left_over: List<LeftOver>,
  set_aside: Int,
  is_known_best: Bool,
}

pub data LeftOver { key id: Text, label: Text, purpose: Text, kilos: Kilos, favorite: Shade }

pub LeftOver is fields.Fields

// `left_out` has shades' ids.
export query work_out(staff: Staff, db: State, left_out: List<Text>) -> Plan {
  planner = User.of_staff(staff)
  var offered = shades.list(planner, db).filter(shade => can_plan_shade(db, shade.id))
  dyes = offered
    .filter(shade => not left_out.has(shade.id))
    .map(shade => Dye { id: shade.id, minimum: shade.minimum })

  (wishes, set_aside) = wishes_to_plan(db)
  allotment = allotting.allot(dyes, wishes)
  var vats = allotment.groups.map(group => planned_vat(db, planner, group))
  text_order.sort_by(edit vats, vat => vat.shade.name)
  text_order.sort_by(edit offered, shade => shade.name)
  Plan {
    shades: offered,
    vats,
    left_over: allotment.left_over.map(wish => LeftOver(db, planner, wish)),
    set_aside,
    is_known_best: allotment.is_known_best,
  }
}

// ## What it plans with

fn can_plan_shade(db: State, id: Str) -> Bool {
  db.shades.get(id)?.is_retired == false and db.gathering_batch(id) is none
}

type Availability = free | yet_to_answer | unavailable

fn availability(db: State, id: Str, request: Request) -> Availability {
  if request.batch_id is not none or db.disabled.has(request.label_id) { return :unavailable }
  for (batch_id, _) in db.invitations_for(id) {
    batch = db.batches.get(batch_id) else panic("a batch is never removed")
    if batch.status is :gathering
        and Offer(db, batch_id, batch.shade_id, id, request).answer is :waiting {
      return :yet_to_answer
    }
  }

  :free
}

// Gives them oldest first, and how many were set aside.
fn wishes_to_plan(db: State) -> (List<Wish>, Int) {
  var wishes = List<Wish>(), set_aside = 0
  for (id, request) in db.requests.all_by(it => it.uncommitted).to_list() {
    Request { kilos, favorite, alternatives, .. } = request
    match availability(db, id, request) {
      :free => wishes.push(Wish { id, kilos, favorite, alternatives })
      :yet_to_answer => set_aside += 1
      :unavailable => {}
    }
  }

  wishes.sort_by(wish => copy wish.id)
  (wishes, set_aside)
}

// ## What the planner is shown

fn planned_vat(db: State, planner: User, group: Group) -> Vat {
  shares = group.members.map(wish => Share {
    who: who(db, planner, wish.id),
    kilos: wish.kilos,
    prefers: if wish.favorite == group.dye.id { none } else { Shade.with_id(db, wish.favorite) },
    standing: :suggested,
  })

  Vat {
    shade: Shade.with_id(db, group.dye.id),
    outlook: :fills(shares.count(share => share.prefers is not none)),
    kilos: shares.sum(share => share.kilos),
    shares: shares.sorted_by(share => (share.prefers is not none, -share.kilos)),
    batch_id: none,
  }
}

fn LeftOver.new(db: State, planner: User, wish: Wish) -> LeftOver {
  Who { label, purpose, .. } = who(db, planner, wish.id)
  LeftOver {
    id: wish.id,
    label,
    purpose,
    kilos: wish.kilos,
    favorite: Shade.with_id(db, wish.favorite),
  }
}

fn who(db: State, planner: User, request_id: Str) -> Who {
  request = db.requests.get(request_id) else panic("it has just been planned with")
  board.who(db, planner, request_id, request) else panic("the mill sees who made every request")
}

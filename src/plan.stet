// The mill's plan: which vats to run across all the shades, and which requests go in each.
// plannable.stet chooses what it's made from, and allotting.stet works it out.
import calls { Seen }
import fields
import extra/text_order
import server/backend { Staff, Tx, User }
import ./allotting { Wish }
import ./board { Vat, Who }
import ./plannable
import ./planning { ReplyDays }
import ./proposals { Proposal }
import ./rows { Kilos }
import ./sending { VatTerms }
import ./shades { Shade }
import ./state { State }

// `shades` has all that can be planned with, even those that were left out. They and the vats are
// in order of name. `set_aside` counts the requests that are yet to answer an invitation.
// `proposals` has one for each vat, and is what `send` takes.
pub data Plan {
  shades: List<Shade>,
  vats: List<Vat>,
  left_over: List<LeftOver>,
  set_aside: Int,
  is_known_best: Bool,
  proposals: List<Proposal>,
}

pub data LeftOver { key id: Text, label: Text, purpose: Text, kilos: Kilos, favorite: Shade }

pub LeftOver is fields.Fields

// `left_out` has shades' ids.
export query work_out(staff: Staff, db: State, left_out: List<Text>) -> Plan {
  planner = User.of_staff(staff)
  var offered = shades.list(planner, db).filter(shade => plannable.can_plan_shade(db, shade.id))
  dyes = offered.filter(shade => not left_out.has(shade.id)).map(plannable.dye_of)
  (wishes, set_aside) = plannable.wishes_to_plan(db)
  allotment = allotting.allot(dyes, wishes)
  var groups = copy allotment.groups
  text_order.sort_by(edit groups, group => Shade.with_id(db, group.dye.id).name)
  text_order.sort_by(edit offered, shade => shade.name)
  Plan {
    shades: offered,
    vats: groups.map(group => Vat.planned(db, planner, group.dye.id, group.ids())),
    left_over: allotment.left_over.map(wish => LeftOver(db, planner, wish)),
    set_aside,
    is_known_best: allotment.is_known_best,
    proposals: groups.map(group => Proposal(group)),
  }
}

// Starts a batch for each vat, in order, and returns their ids. It's one change, so a refusal
// leaves none of them.
export mutation send(
  _: Staff,
  edit db: State,
  edit tx: Tx,
  seen: Seen<List<Proposal>>,
  terms: List<VatTerms>,
  days: ReplyDays,
) -> List<Text> {
  claim if succeeds {
    result.size == seen.value.size and sending.were_started(old db, db, seen.value, result, terms)
  }

  sending.check_can_send(db, seen)
  sending.start_batches(edit db, edit tx, seen.value, terms, days)
}

fn LeftOver.new(db: State, planner: User, wish: Wish) -> LeftOver {
  Who { label, purpose, .. } = board.who(db, planner, wish.id, db.saved_request(wish.id))
    else panic("the mill sees who made every request")
  LeftOver {
    id: wish.id,
    label,
    purpose,
    kilos: wish.kilos,
    favorite: Shade.with_id(db, wish.favorite),
  }
}

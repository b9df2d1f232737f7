// Lets the server tell whether a plan that's sent back is still what the planner saw.
import codec
import sha256
import ./allotting { Group, Wish }
import ./plannable { availability, can_plan_shade, dye_of, wish_of }
import ./shades { Shade }
import ./state { State }

// A vat as the planner saw it. `basis` is a hash of its minimum and its requests' kilos and shades,
// since 2,000 requests' shades could be more than a call may carry.
pub data Proposal { shade_id: Text, request_ids: List<Text>, basis: Text }

// The order of a request's other shades means nothing.
pub fn Proposal.new(group: Group) -> Proposal {
  asked =
    group.members.map(it => Text("{it.kilos} {it.favorite} {it.alternatives.sorted().join(" ")}"))
  Proposal {
    shade_id: group.dye.id,
    request_ids: group.ids(),
    basis: codec.hex(sha256.sha256("{group.dye.minimum}\n{asked.join("\n")}")),
  }
}

// Returns none if its shade or one of its requests can no longer be planned with.
pub fn Proposal.as_it_is_now(self, db: State) -> Proposal? {
  if not can_plan_shade(db, @shade_id) { return none }
  var members = List<Wish>()
  for id in @request_ids {
    request = try db.requests.get(id)
    if availability(db, id, request) is not :free { return none }
    members.push(wish_of(id, request))
  }

  Proposal(Group { dye: dye_of(Shade.with_id(db, @shade_id)), members })
}

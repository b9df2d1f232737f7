// What the mill does. `mill` is a planner's client, or an admin's.
import calls { ExportCall, Seen }
import server/scenarios { TestClient }
import ../batches
import ../plan { Plan }
import ../planning { Tally }
import ../sending { VatTerms }
import ../shades
import ./labels { Label }

pub fn listed(mill: TestClient, name: Str, minimum: Int = 30) -> Text {
  mill.send(Server.shades.add(name, "#aabbcc", minimum))
}

// ## Batches

// Invites the labels' requests, and returns the batch's id.
pub fn invite_to(
  mill: TestClient,
  shade: Str,
  labels: [Label],
  days: Int = 7,
  terms: Str = "£120 a kilo",
) -> Text {
  mill.send(Server.planning.invite(shade, labels.map(label => copy label.request), days, terms))
}

pub fn kilos_in(mill: TestClient, batch: Str) -> Int {
  mill.send(Server.batches.one(batch)).summary.kilos
}

// Returns what the batch's screen would send to confirm it or call it off.
pub fn tally_of(mill: TestClient, batch: Str) -> Seen<Tally> {
  Seen.of(mill.send(Server.batches.one(batch)).tally else panic("the batch has ended"))
}

pub fn confirm_batch(mill: TestClient, batch: Str) {
  mill.send(Server.planning.confirm(tally_of(mill, batch)))
}

pub fn call_off_batch(mill: TestClient, batch: Str) {
  mill.send(Server.planning.call_off(tally_of(mill, batch)))
}

// Gives each lot's number, shade, terms and invited labels, oldest first.
pub fn lots(mill: TestClient) -> List<Text> {
  mill.send(Server.batches.list()).reversed().map(summary => {
    batch = mill.send(Server.batches.one(summary.id))
    labels = batch.places.map(place => Text(place.who?.label else "?")).sorted()
    Text("{summary.lot} {summary.shade.name}, {batch.terms}: {labels.join(" ")}")
  })
}

// ## The plan

// Returns the call that sends a plan. Each vat's terms name its shade. They're given backwards,
// since their order mustn't matter.
pub fn plan_call(plan: Plan, days: Int = 7) -> ExportCall<List<Text>> {
  terms = plan.vats.map(vat => VatTerms { shade_id: vat.shade.id, terms: "For {vat.shade.name}" })
  Server.plan.send(Seen.of(plan.proposals), terms.reversed(), days)
}

// A label that compromises has its favorite in brackets.
pub fn outline(plan: Plan) -> Text {
  vats = plan.vats.map(vat => {
    labels = vat.shares.map(share => match share.prefers {
      some(favorite) => Text("{share.who?.label else "?"} ({favorite.name})")
      none => Text(share.who?.label else "?")
    })

    Text("{vat.shade.name} {vat.kilos}: {labels.join(" ")}; ")
  })

  left_over = plan.left_over.map(it => Text(" {it.label}"))
  "{vats.join("")}left:{left_over.join("")}; aside: {plan.set_aside}"
}

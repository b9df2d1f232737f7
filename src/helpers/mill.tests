// What the mill does. `mill` is a planner's client, or an admin's.
import calls { ExportCall, Seen }
import server/scenarios { TestClient }
import ../batches
import ../plan { Plan, VatTerms }
import ../shades

pub fn listed(mill: TestClient, name: Str, minimum: Int = 30) -> Text {
  mill.send(Server.shades.add(name, "#aabbcc", minimum))
}

// Each vat's terms name its shade. They're given backwards, since their order mustn't matter.
pub fn sending(plan: Plan, days: Int = 7) -> ExportCall<List<Text>> {
  terms = plan.vats.map(vat => VatTerms { shade_id: vat.shade.id, terms: "For {vat.shade.name}" })
  Server.plan.send(Seen.of(plan.proposals), terms.reversed(), days)
}

// Gives each lot's number, shade, terms and invited labels, oldest first.
pub fn lots(mill: TestClient) -> List<Text> {
  mill.send(Server.batches.list()).reversed().map(summary => {
    batch = mill.send(Server.batches.one(summary.id))
    labels = batch.places.map(place => Text(place.who?.label else "?")).sorted()
    Text("{summary.lot} {summary.shade.name}, {batch.terms}: {labels.join(" ")}")
  })
}

// A label that compromises has its favorite in brackets.
pub fn outline(plan: Plan) -> Text {
  vats = plan.vats.map(vat => {
    labels = vat.shares.map(share => match share.prefers {
      some(favorite) => Text("{share.who?.label else "?"} ({favorite.name})")
      none => Text(share.who?.label else "?")
    })

    Text("{vat.shade.name} {vat.kilos}: {labels.join(" ")}; ")
  })

  left_over = plan.left_over.map(it => Text(" {it.label}"))
  "{vats.join("")}left:{left_over.join("")}; aside: {plan.set_aside}"
}

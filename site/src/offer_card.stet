// Where a label answers an invitation for one of its requests.
import calls
import widgets/dialog
import ../../src/answers { Answer, Move, Offer }
import ../../src/batches { Summary }
import ./yarn { kg }

pub view OfferCard(offer: Offer, move: Move?, purpose: Str, batch: Summary, on.move: Move) {
  live decision = calls.deciding_on(offer)

  <div class="card stack">
    <h2>"Your {kg(offer.kilos)} for “{purpose}”"</h2>
    <p>{advice(offer.answer, batch.is_open)}</p>
    <div class="row">
      if batch.is_open and offer.answer is :waiting | :declined {
        <button class="primary" on.click={await Server.answers.commit(@decision.seen)}>
          "Commit {kg(offer.kilos)}"
        </button>
      }
      if batch.is_open and move is some(possible) {
        <button on.click={on.move(possible)}>"Move {kg(possible.kilos)} here"</button>
      }
      if offer.answer is :waiting {
        <button on.click={await Server.answers.decline(@decision.seen)}>"Decline"</button>
      }
      if offer.answer is :committed {
        <button
          on.click={
            if await dialog.confirm(
              "Take back your {kg(offer.kilos)}?",
              detail: "The others may be left short of a batch.",
              accept: "Take them back",
            ) {
              await Server.answers.decline(@decision.seen)
            }
          }
        >
          "Withdraw"
        </button>
      }
    </div>
  </div>
}

table advice(answer: Answer, is_open: Bool) -> Str {
  :committed           | _     => "You've committed. You can withdraw until the mill confirms the batch."
  :committed_elsewhere | _     => "These kilos are committed to another batch."
  :dropped_shade       | _     => "This request no longer accepts the shade."
  :disabled            | _     => "Your account has been disabled."
  _                    | false => "It's too late to commit, unless the mill gives this batch longer."
  :waiting             | true  => "If you commit, these kilos stop counting toward other shades. It's final once the mill confirms."
  :declined            | true  => "You've declined, but you can still change your mind."
}

// A planner's buttons for a batch that's still gathering.
import calls
import widgets/dialog
import ../../src/batches { Summary }
import ../../src/planning { Tally }
import ./yarn { kg }

pub view BatchDecisions(batch: Summary, tally: Tally) {
  live decision = calls.deciding_on(tally)

  action confirm() {
    skip if running

    detail = "This can't be undone. The labels that have committed will see each other's names, and the rest are left out."
    if await dialog.confirm(
      "Dye {kg(tally.kilos)} of {batch.shade.name}?",
      detail: detail,
      accept: "Confirm",
    ) {
      await Server.planning.confirm(@decision.seen)
    }
  }

  action call_off() {
    skip if running

    detail = "Any committed kilos go back on the board."
    if await dialog.confirm(
      "Call off lot {batch.lot}?",
      detail: detail,
      accept: "Call it off",
      is_destructive: true,
    ) {
      await Server.planning.call_off(@decision.seen)
    }
  }

  <div class="row">
    <button class="ghost" on.click={call_off()}>"Call off"</button>
    if batch.is_open {
      <a class="button" href="/vats/{batch.shade.id}">"Invite more"</a>
    } else {
      <button on.click={await Server.planning.give_another_week(batch.id)}>
        "Give another week"
      </button>
    }
    <button class="primary" disabled={batch.stage is not :full} on.click={confirm()}>
      "Confirm batch"
    </button>
  </div>
}

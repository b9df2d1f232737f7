// Asks a label before its kilos are moved. `dialog.confirm` would drop the question once a change
// had taken away the button that asked it, and the label wouldn't be told why it can't move.
import calls { Seen }
import widgets/dialog
import ../../src/answers { Move }
import ./yarn { kg }

pub view MoveQuestion(move: Move, on.close) {
  <dialog.AlertDialog
    class="confirm"
    aria-labelledby="move-question"
    aria-describedby="move-warning"
    on.close={on.close()}
  >
    <h2 id="move-question">
      "Move your {kg(move.kilos)} out of {move.leaving.shade_name}, lot {move.leaving.number}?"
    </h2>
    <p id="move-warning">
      "The others there may be left short of a batch. Your kilos will be committed here instead."
    </p>
    <div class="confirm-buttons">
      <button on.click={on.close()}>"Cancel"</button>
      <button
        class="primary"
        on.click={
          // allow(unchecked-edit): the question itself shows this move, so it's the one that's read.
          seen = Seen.of(move)
          on.close()
          await Server.answers.move(seen)
        }
      >
        "Move them"
      </button>
    </div>
  </dialog.AlertDialog>
}

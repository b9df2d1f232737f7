// Every batch for a planner, and those that it was invited to for a label.
import locale
import extra/data_table
import ../../src/account
import ../../src/batches { Stage, Summary }
import ./layout { Shell }
import ./yarn { kg, ShadeTag }

view BatchesScreen() at "/batches" in Shell {
  live summaries = await Server.batches.list()
  live is_planner = await Server.account.is_planner()
  live columns = [
    data_table.column("shade.name", "Shade"),
    data_table.column("lot", "Lot"),
    data_table.column("stage", "Status"),
    data_table.column("own_kilos", "Yours", hidden: @is_planner),
    data_table.column("kilos", "Committed"),
    data_table.column("minimum", "Minimum"),
    data_table.column("when", "When", has_data: false),
  ]
  live table = data_table.table(@summaries, batch => batch.id, @columns, default_sort: "-lot")

  <title>"Batches"</title>
  <hgroup>
    <h1>"Batches"</h1>
    <p>"A batch starts as an invitation, and can be confirmed once enough kilos are committed."</p>
  </hgroup>
  <data_table.Table table={@table} label="Batches" empty="There have been no invitations yet.">
    view cell(batch, field) {
      match field {
        "shade.name" => <a
          class="row-link"
          href="/batches/{batch.id}"
          aria-label={batch_title(batch)}
        >
          <ShadeTag shade={batch.shade}/>
        </a>
        "lot" => "{batch.lot}"
        "stage" => <StageStatus stage={batch.stage}/>
        "own_kilos" => if batch.own_kilos > 0 { "{kg(batch.own_kilos)}" } else { "None" }
        "kilos" => "{kg(batch.kilos)}"
        "minimum" => "{kg(batch.minimum)}"
        else => "{timing(batch)}"
      }
    }
  </data_table.Table>
  <data_table.Footer table={@table}/>
}

pub fn batch_title(batch: Summary) -> Text { "{batch.shade.name}, lot {batch.lot}" }

pub fn timing(batch: Summary) -> Text {
  if batch.confirmed_at is some(at) { return "Confirmed {locale.moment_date(at)}" }
  if batch.stage is :called_off { return "" }
  "Answers {if batch.is_open { "close" } else { "closed" }} {locale.date_time(batch.reply_by)}"
}

pub view StageStatus(stage: Stage) {
  match stage {
    :gathering => <span class="status primary">"Gathering commitments"</span>
    :full => <span class="status success">"Ready to confirm"</span>
    :overdue => <span class="status warning">"Out of time"</span>
    :confirmed => <span class="badge success">"Confirmed"</span>
    :called_off => <span class="status">"Called off"</span>
  }
}

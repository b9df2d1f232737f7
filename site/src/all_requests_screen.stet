// The planner's list of every request that's still looking for a batch.
import extra/data_table
import ../../src/requests
import ../../src/shades { Shade }
import ./layout { Shell }
import ./my_requests_screen { RemoveButton }
import ./yarn { kg, ShadeTag }

view AllRequests() at "/all-requests" in Shell {
  live postings = await Server.requests.uncommitted()
  live card = await Server.shades.list()
  live kilos = @postings.sum(posting => posting.request.details.kilos)
  live columns = [
    data_table.column("label", "Label"),
    data_table.column("request.details.purpose", "For", cell_class: "wrap"),
    data_table.column("request.details.kilos", "Kilos"),
    data_table.column("favorite", "Favorite", has_data: false),
    data_table.column("alternatives", "Would accept", has_data: false),
    data_table.actions_column("Actions", width: 100),
  ]
  live table =
    data_table.table(@postings, posting => posting.request.id, @columns, default_sort: "label")

  <title>"Requests"</title>
  <header>
    <hgroup>
      <h1>"Requests"</h1>
      <p>"{kg(@kilos)} is wanted and not yet committed."</p>
    </hgroup>
    <data_table.Search table={@table}/>
  </header>
  <data_table.Table
    table={@table}
    label="Uncommitted requests"
    empty="No label is waiting for a batch."
  >
    view cell(posting, field) {
      details = posting.request.details
      match field {
        "favorite" => <ShadeTags ids={[details.favorite]} card={@card}/>
        "alternatives" => <ShadeTags ids={details.alternatives} card={@card}/>
        "actions" => <RemoveButton request={posting.request}/>
        else => "{@table.cell_text(posting, field)}"
      }
    }
  </data_table.Table>
  <data_table.Footer table={@table}/>
}

view ShadeTags(ids: List<Text>, card: List<Shade>) {
  <div class="row">
    for shade in card if ids.has(shade.id) { <ShadeTag shade={shade}/> }
  </div>
}

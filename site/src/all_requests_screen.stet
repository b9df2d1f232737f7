// The planner's list of every request that's still looking for a batch.
import fields
import extra/data_table
import ../../src/requests { Posting }
import ../../src/shades { Shade }
import ./layout { Shell }
import ./my_requests_screen { RemoveButton }
import ./yarn { kg, ShadeTag }

// A request has only its shades' ids, so a row has their names too, for the search to read.
data Row { posting: Posting, favorite: Text, alternatives: Text }

Row is fields.Fields

fn rows_of(postings: [Posting], card: [Shade]) -> List<Row> {
  names = Map.of(card, shade => (copy shade.id, copy shade.name))
  postings.map(posting => Row {
    posting,
    favorite: names.get(posting.request.details.favorite) else "",
    alternatives: posting.request.details.alternatives
      .filter_map(id => copy names.get(id))
      .join(" "),
  })
}

view AllRequests() at "/all-requests" in Shell {
  live postings = await Server.requests.uncommitted()
  live card = await Server.shades.list()
  live kilos = @postings
    .filter(posting => not posting.is_label_disabled)
    .sum(posting => posting.request.details.kilos)
  live columns = [
    data_table.column("posting.label", "Label"),
    data_table.column("posting.request.details.purpose", "For", cell_class: "wrap"),
    data_table.column("posting.request.details.kilos", "Kilos"),
    data_table.column("favorite", "Favorite", sortable: false),
    data_table.column("alternatives", "Would accept", sortable: false),
    data_table.actions_column("Actions", width: 100),
  ]
  live rows = rows_of(@postings, @card)
  live table =
    data_table.table(@rows, row => row.posting.request.id, @columns, default_sort: "posting.label")

  <title>"Requests"</title>
  <header>
    <hgroup>
      <h1>"Requests"</h1>
      <p>"{kg(@kilos)} is wanted and not yet committed."</p>
    </hgroup>
    <data_table.Search table={@table}/>
  </header>
  <data_table.Table
    table={@table}
    label="Uncommitted requests"
    empty="No label is waiting for a batch."
  >
    view cell(row, field) {
      details = row.posting.request.details
      match field {
        "posting.label" if row.posting.is_label_disabled => <span>
          "{row.posting.label} "<span class="badge muted">"Label disabled"</span>
        </span>
        "favorite" => <ShadeTags ids={[details.favorite]} card={@card}/>
        "alternatives" => <ShadeTags ids={details.alternatives} card={@card}/>
        "actions" => <RemoveButton request={row.posting.request}/>
        else => "{@table.cell_text(row, field)}"
      }
    }
  </data_table.Table>
  <data_table.Footer table={@table}/>
}

view ShadeTags(ids: List<Text>, card: List<Shade>) {
  <div class="row">
    for shade in card if ids.has(shade.id) { <ShadeTag shade={shade}/> }
  </div>
}

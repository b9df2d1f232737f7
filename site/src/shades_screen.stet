// The mill's shade card.
import extra/data_table
import ../../src/shades
import ./layout { Shell }
import ./yarn { kg, ShadeTag }

view ShadesScreen() at "/" in Shell {
  live card = await Server.shades.list()
  live columns = [data_table.column("name", "Shade"), data_table.column("minimum", "Minimum")]
  live table = data_table.table(@card, shade => shade.id, @columns, default_sort: "name")

  <title>"Shades"</title>
  <h1>"Shades"</h1>
  <data_table.Table
    table={@table}
    label="Shade card"
    empty="The mill hasn't listed any shades yet."
  >
    view cell(shade, field) {
      match field {
        "name" => <ShadeTag shade={shade}/>
        else => "{kg(shade.minimum)}"
      }
    }
  </data_table.Table>
  <data_table.Footer table={@table}/>
}

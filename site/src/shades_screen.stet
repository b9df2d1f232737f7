// The mill's shade card, where a planner adds shades and sets their minimums.
import editing { Draft }
import icons { Icon }
import extra/data_table
import widgets/dialog
import widgets/menus { Menu, MenuItem }
import ../../src/account
import ../../src/shades { Shade }
import ./layout { Field, Shell }
import ./yarn { kg, ShadeTag }

view ShadesScreen() at "/shades" in Shell {
  live card = await Server.shades.list()
  live is_planner = await Server.account.is_planner()
  live columns = [
    data_table.column("name", "Shade"),
    data_table.column("minimum", "Minimum"),
    data_table.actions_column("Actions"),
  ]
  live table = data_table.table(@card, shade => shade.id, @columns, default_sort: "name")

  <title>"Shades"</title>
  <hgroup>
    <h1>"Shades"</h1>
    <p>"What the mill can dye, and the least that it will put in a vat."</p>
  </hgroup>
  <div class="columns">
    <div class="wide stack">
      <data_table.Table
        table={@table}
        label="Shade card"
        cards={false}
        empty="The mill hasn't listed any shades yet."
      >
        view cell(shade, field) {
          match field {
            "name" => <ShadeTag shade={shade}/>
            "minimum" => "{kg(shade.minimum)}"
            else => if @is_planner { <ShadeMenu shade={shade}/> }
          }
        }
      </data_table.Table>
      <data_table.Footer table={@table}/>
    </div>
    if @is_planner { <NewShadeForm/> }
  </div>
}

view NewShadeForm() {
  <form
    class="card"
    on.submit={
      _ = await Server.shades.add(form)
      form.reset()
    }
  >
    <h2>"A new shade"</h2>
    <div class="fields">
      <Field label="Name" name="name" required autocomplete="off"/>
      <Field label="Color" name="color" type="color" value="#c9a06a"/>
      <Field label="Minimum (kg)" name="minimum" inputmode="numeric" required/>
    </div>
    <div class="row">
      <button class="primary">"Add shade"</button>
      <small class="muted">
        "The name and color can't be changed later, since they're what labels accept."
      </small>
    </div>
  </form>
}

view ShadeMenu(shade: Shade) {
  var is_editing = false

  action remove() {
    skip if running

    if await dialog.confirm("Remove {shade.name}?", accept: "Remove shade", is_destructive: true) {
      await Server.shades.remove(shade.id)
    }
  }

  <Menu class="ghost icon" aria-label="Change {shade.name}">
    view label() { <Icon name={icons.ellipsis}/> }
    <MenuItem on.click={@is_editing = true}>"Change minimum"</MenuItem>
    <MenuItem on.click={Server.shades.set_retired(shade.id, not shade.is_retired)}>
      if shade.is_retired { "Offer again" } else { "Retire" }
    </MenuItem>
    <MenuItem on.click={remove()}>"Remove"</MenuItem>
  </Menu>
  if @is_editing {
    <MinimumEditor shade={shade} on.close={@is_editing = false}/>
  }
}

view MinimumEditor(shade: Shade, on.close) {
  var draft = Draft.of(shade.minimum)

  <dialog.Dialog aria-label="Minimum for {shade.name}" on.close={on.close()}>
    <form
      edits={edit @draft}
      key={shade.id}
      on.submit={
        await Server.shades.set_minimum(shade.id, form)
        on.close()
      }
    >
      <h2>"Minimum for {shade.name}"</h2>
      <Field label="New minimum (kg)" inputmode="numeric" value={edit @draft} required autofocus/>
      <p class="muted">"It applies to any batch that isn't confirmed yet."</p>
      <footer>
        <button type="button" on.click={on.close()}>"Cancel"</button>
        <button class="primary">"Save"</button>
      </footer>
    </form>
  </dialog.Dialog>
}

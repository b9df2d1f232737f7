// The mill's plan across all the shades.
import calls { Seen }
import router
import extra/data_table
import ../../src/board { Vat }
import ../../src/plan { LeftOver, Plan }
import ../../src/planning { ReplyDays }
import ../../src/sending { VatTerms }
import ../../src/shades { Shade }
import ./invitation_fields { DaysField, terms_hint }
import ./layout { Shell }
import ./share_list { ShareList }
import ./vat_views { Legend, VatDrawing, Weight }
import ./yarn { kg, ShadeTag }

// What has been typed and not sent, by shade id. It comes back if a shade leaves the plan and
// returns, or if the planner looks at another screen.
var terms = Map<Text, Text>()

view PlanScreen() at "/plan" in Shell {
  var left_out: List<Text> = []
  var was_refused = false

  // Unlike other screens, this one doesn't follow changes, or the plan could be another by the time
  // that it's sent. It's stale while the next is on its way, or if that couldn't be had.
  var plan: Plan? = none
  var is_stale = true
  var problem: Text? = none

  action work_out(is_after_refusal: Bool = false) {
    restart if running

    (@is_stale, @problem, @was_refused) = (true, none, is_after_refusal)
    fresh = await Server.plan.work_out(@left_out) catch e {
      @problem = e.message
      return
    }

    for vat in fresh.vats { _ = @terms.get_or_insert(vat.shade.id, "") }
    (@plan, @is_stale) = (fresh, false)
  }

  task start { work_out() }

  fn include(shade_id: Str, is_included: Bool) {
    @left_out.retain(other => other != shade_id)
    if not is_included { @left_out.push(shade_id) }
    work_out()
  }

  fn send(shown: Plan, written: List<VatTerms>, days: ReplyDays) {
    // allow(unchecked-edit): no refresh changes the plan, so it's the one that was read.
    _ = await Server.plan.send(Seen.of(shown.proposals), written, days) catch e {
      if e.code != "changed_elsewhere" { fail e }
      work_out(is_after_refusal: true)
      return
    }

    for vat in shown.vats { @terms[vat.shade.id] = "" }
    router.push("/batches")
  }

  <title>"Plan"</title>
  <header>
    <hgroup>
      <h1>"Plan"</h1>
      <p>"The vats that dye the most kilos across all shades, with the fewest compromises."</p>
    </hgroup>
    <button on.click={work_out()}>"Work it out again"</button>
  </header>
  if @problem is some(message) {
    <p class="alert danger" role="alert">{message}</p>
  } else if @plan is none {
    <p class="muted" role="status">"Working out the plan…"</p>
  }
  if @plan is some(plan) {
    <ShadeChoices shades={plan.shades} left_out={@left_out} on.choose={include(value.0, value.1)}/>
    <div class="stack plan" class.stale={@is_stale} aria-busy={work_out.running}>
      <Totals plan={plan}/>
      if plan.vats.is_empty() {
        <p class="empty">"No vat can be filled, so there's nothing to send."</p>
      } else {
        // allow(unchecked-edit): the terms are new, and start from nothing that's saved.
        <form on.submit={await send(plan, form)}>
          <div class="row"><h2>"Vats"</h2><div class="end"><Legend/></div></div>
          for row, vat in plan.vats key vat.shade.id {
            <PlannedVat vat={vat} row={row}/>
          }
          <DaysField/>
          <div class="row">
            <button class="primary" disabled={@is_stale}>"Send invitations"</button>
            <span class="muted">"Nothing is committed until its label commits."</span>
          </div>
        </form>
      }
      if @was_refused {
        <p class="alert warning" role="alert">
          "Nothing was sent, since a request or a shade had changed. Check the fresh plan."
        </p>
      }
      <LeftOverRequests plan={plan}/>
    </div>
  }
}

view ShadeChoices(shades: List<Shade>, left_out: List<Text>, on.choose: (Text, Bool)) {
  if not shades.is_empty() {
    <fieldset data-never-store="">
      <legend>"Shades to plan with"</legend>
      <div class="row">
        for shade in shades {
          <label>
            <input
              type="checkbox"
              aria-label="Plan with {shade.name}"
              checked={not left_out.has(shade.id)}
              on.change={on.choose((shade.id, checked))}
            />
            <ShadeTag shade={shade}/>
          </label>
        }
      </div>
    </fieldset>
  }
}

view Totals(plan: Plan) {
  live planned = plan.vats.sum(vat => vat.kilos)
  live wanted = @planned + plan.left_over.sum(request => request.kilos)
  live compromises = plan.vats.sum(vat => vat.shares.count(share => share.prefers is not none))

  <dl class="stats">
    <div><dt>"Planned"</dt><dd>"{@planned.with_commas()} of {kg(@wanted)}"</dd></div>
    <div><dt>"Compromises"</dt><dd>{@compromises.with_commas()}</dd></div>
  </dl>
  if not plan.is_known_best {
    <p class="alert">"There are too many plans to try them all, so this may not be the best."</p>
  }
}

view PlannedVat(vat: Vat, row: Int) {
  <section class="vat-screen" aria-label={vat.shade.name}>
    <h3>{vat.shade.name}</h3>
    <aside class="card">
      <VatDrawing vat={vat}/>
      <div><Weight kilos={vat.kilos} minimum={vat.shade.minimum}/></div>
    </aside>
    <div class="stack">
      <ShareList shares={vat.shares}/>
      <input type="hidden" name="written[{row}].shade_id" value={vat.shade.id}/>
      <div>
        <label>
          "Terms for {vat.shade.name}"
          <textarea
            name="written[{row}].terms"
            aria-label="Terms for {vat.shade.name}"
            placeholder="Price, yarn count and delivery"
            value={edit @terms[vat.shade.id]}
          ></textarea>
          <small>{terms_hint}</small>
        </label>
      </div>
    </div>
  </section>
}

view LeftOverRequests(plan: Plan) {
  live columns = [
    data_table.column("label", "Label"),
    data_table.column("purpose", "For", cell_class: "wrap"),
    data_table.column("kilos", "Kilos"),
    data_table.column("favorite.name", "Favorite"),
  ]
  live table =
    data_table.table(plan.left_over, request => request.id, @columns, default_sort: "label")

  <section class="stack">
    <h2>"Left over"</h2>
    <data_table.Table table={@table} label="Requests left over" empty="No request is left over.">
      view cell(request, field) {
        match field {
          "favorite.name" => <ShadeTag shade={request.favorite}/>
          else => "{@table.cell_text(request, field)}"
        }
      }
    </data_table.Table>
    <data_table.Footer table={@table}/>
    <p class="muted">
      "{plan.set_aside.with_noun("request", "requests")} set aside, as yet to answer an invitation."
    </p>
  </section>
}

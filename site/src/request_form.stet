// The screens where a label posts a request, or edits one.
import editing { Draft }
import locale
import router
import ../../src/board { Vat }
import ../../src/requests { Details, Request }
import ../../src/shades { Shade }
import ./layout { Field, Shell }
import ./yarn { Dyed, kg }

view NewRequest() at "/requests/new" in Shell {
  live card = await Server.shades.list()
  live vats = await Server.board.vats()
  var draft = Draft<Details>.blank()

  <title>"Post a request"</title>
  <h1>"Post a request"</h1>
  <form
    edits={edit @draft}
    key={1}
    on.submit={
      _ = await Server.requests.post(form)
      form.reset()
      router.push("/requests")
    }
  >
    <RequestFields draft={edit @draft} card={@card} vats={@vats}/>
    <Buttons save="Post request"/>
  </form>
}

view EditRequest(id: Text) at "/requests/{id}/edit" in Shell {
  live request = await Server.requests.one(id)
  live card = await Server.shades.list()
  live vats = await Server.board.vats()
  var draft = Draft.of(@request.details)

  <title>"Edit a request"</title>
  <h1>"Edit a request"</h1>
  <form
    edits={edit @draft}
    key={id}
    on.submit={
      await Server.requests.update(id, form)
      router.push("/requests")
    }
  >
    <RequestFields draft={edit @draft} card={@card} vats={@vats} saved={@request}/>
    <Buttons save="Save"/>
  </form>
}

view Buttons(save: Str) {
  <div class="row">
    <button class="primary">{save}</button>
    <button type="button" class="ghost" on.click={router.push("/requests")}>"Cancel"</button>
  </div>
}

view RequestFields(
  edit draft: Draft<Details>,
  card: List<Shade>,
  vats: List<Vat>,
  saved: Request? = none,
) {
  // The shades that a request already names are shown even if they're retired.
  live kept = saved.map(it => it.details.alternatives + [it.details.favorite]) else []
  live offered = by_name(card.filter(shade => not shade.is_retired or @kept.has(shade.id)))

  // A tick would outlive its box, and the request would be refused for a shade that isn't shown.
  task drop_hidden_ticks {
    restart on @offered

    @draft.alternatives.retain(id => @offered.any(shade => shade.id == id.text()))
  }

  <div class="fields">
    <Field
      label="What's it for?"
      placeholder="Only you and the mill see this"
      value={edit @draft.purpose}
      required
    />
    <Field label="Kilos" inputmode="numeric" value={edit @draft.kilos} required/>
  </div>
  <hgroup>
    <h2>"Shades"</h2>
    <p>
      "Pick one favorite, and tick any others that you'd accept. Nothing is dyed until you commit."
    </p>
  </hgroup>
  if @offered.is_empty() {
    <p class="empty">"The mill hasn't listed any shades yet."</p>
  }
  <div class="choices">
    for shade in @offered {
      <ShadeChoice
        draft={edit @draft}
        shade={shade}
        others={wanted_by_others(vats, shade.id, saved)}
      />
    }
  </div>
}

fn by_name(take card: List<Shade>) -> List<Shade> {
  locale.sort_by(edit card, shade => shade.name)
  card
}

fn wanted_by_others(vats: [Vat], shade_id: Str, saved: Request?) -> Int {
  vat = vats.first_where(it => it.shade.id == shade_id) else return 0
  request = saved else return vat.kilos
  vat.shares.filter(share => share.who?.request_id != request.id).sum(share => share.kilos)
}

view ShadeChoice(edit draft: Draft<Details>, shade: Shade, others: Int) {
  live is_favorite = @draft.favorite.text() == shade.id

  <div class="choice" class.favorite={@is_favorite}>
    <Dyed shade={shade} class="knit"/>
    <div>
      <strong>{shade.name}</strong>
      <Chance shade={shade} others={others} kilos={@draft.kilos.value() else 0}/>
      <label>
        <input
          type="radio"
          aria-label="Favorite: {shade.name}"
          value={shade.id}
          checked={edit @draft.favorite}
        />
        "Favorite"
      </label>
      <label>
        <input
          type="checkbox"
          aria-label="Would accept {shade.name}"
          value={shade.id}
          checked={edit @draft.alternatives}
          disabled={@is_favorite}
        />
        "Would accept"
      </label>
    </div>
  </div>
}

// Says what difference this request would make to a shade, for which `others` kilos are wanted.
view Chance(shade: Shade, others: Int, kilos: Int) {
  live missing = shade.minimum - others

  if shade.is_retired {
    <small class="muted">"No longer offered"</small>
  } else if @missing <= 0 {
    <small class="success">"Can already fill a vat"</small>
  } else if kilos >= @missing {
    <small class="success"><b>"Your kilos would fill it"</b></small>
  } else {
    <small class="muted">
      "{kg(@missing - kilos)} short"
      if kilos > 0 { ", with yours" }
    </small>
  }
}

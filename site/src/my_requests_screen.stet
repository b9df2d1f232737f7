// A label's own requests.
import calls
import icons { Icon }
import widgets/dialog
import ../../src/batches { Summary }
import ../../src/board { Vat }
import ../../src/requests { Details, Request }
import ./batches_screen { StageStatus }
import ./layout { Shell }
import ./vat_views { OutlookStatus }
import ./yarn { kg, ShadeTag }

view MyRequests() at "/requests" in Shell {
  live mine = await Server.requests.mine()
  live vats = await Server.board.vats()
  live my_batches = await Server.batches.list()

  <title>"My requests"</title>
  <header>
    <hgroup>
      <h1>"My requests"</h1>
      <p>
        "A request counts toward every shade that you'd accept, until you commit it to one batch."
      </p>
    </hgroup>
    <PostLink/>
  </header>
  if @mine.is_empty() { <p class="empty">"You haven't asked for any yarn yet."</p> }
  <div class="requests">
    for request in @mine {
      <RequestCard
        request={request}
        vats={@vats}
        batch={@my_batches.first_where(batch => request.batch_id == batch.id)}
      />
    }
  </div>
}

pub view PostLink() {
  <a class="button primary" href="/requests/new"><Icon name={icons.plus}/>"Post a request"</a>
}

view RequestCard(request: Request, vats: List<Vat>, batch: Summary?) {
  live details = request.details

  <article class="card stack">
    <div class="row">
      <h2>"{@details.purpose} · {kg(@details.kilos)}"</h2>
      if request.batch_id is none {
        <div class="row end">
          <a
            class="button ghost small"
            href="/requests/{request.id}/edit"
            aria-label="Edit {@details.purpose}"
          >
            "Edit"
          </a>
          <RemoveButton request={request}/>
        </div>
      }
    </div>
    <ul class="list">
      if batch is some(committed) {
        <li>
          <a href="/batches/{committed.id}"><ShadeTag shade={committed.shade}/></a>
          "Committed to lot {committed.lot}"
          <span class="end"><StageStatus stage={committed.stage}/></span>
        </li>
      } else {
        <Prospects details={@details} vats={vats}/>
      }
    </ul>
  </article>
}

// How each shade that a request accepts is doing. A retired shade has no vat.
view Prospects(details: Details, vats: List<Vat>) {
  live accepted = ([details.favorite] + details.alternatives).filter_map(
    id => copy vats.first_where(vat => vat.shade.id == id)
  )

  if @accepted.is_empty() {
    <li class="muted">"The mill no longer offers any of this request's shades."</li>
  }
  for vat in @accepted key vat.shade.id {
    <li>
      <a href="/vats/{vat.shade.id}"><ShadeTag shade={vat.shade}/></a>
      if vat.shade.id == details.favorite { <span class="badge">"Favorite"</span> }
      <span class="end"><OutlookStatus outlook={vat.outlook}/></span>
    </li>
  }
}

pub view RemoveButton(request: Request) {
  live decision = calls.deciding_on(request)
  live purpose = request.details.purpose

  <button
    class="ghost small"
    aria-label="Remove {@purpose}"
    on.click={
      if await dialog.confirm(
        "Remove “{@purpose}”?",
        accept: "Remove request",
        is_destructive: true,
      ) {
        await Server.requests.remove(@decision.seen)
      }
    }
  >
    "Remove"
  </button>
}

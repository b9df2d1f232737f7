// A label's own requests.
import calls
import icons { Icon }
import widgets/dialog
import ../../src/requests { Request }
import ../../src/shades { Shade }
import ./layout { Shell }
import ./yarn { kg, ShadeTag }

view MyRequests() at "/requests" in Shell {
  live mine = await Server.requests.mine()
  live card = await Server.shades.list()

  <title>"My requests"</title>
  <header>
    <hgroup>
      <h1>"My requests"</h1>
      <p>
        "A request counts toward every shade that you'd accept, until you commit it to one batch."
      </p>
    </hgroup>
    <PostLink/>
  </header>
  if @mine.is_empty() { <p class="empty">"You haven't asked for any yarn yet."</p> }
  for request in @mine { <RequestCard request={request} card={@card}/> }
}

pub view PostLink() {
  <a class="button primary" href="/requests/new"><Icon name={icons.plus}/>"Post a request"</a>
}

view RequestCard(request: Request, card: List<Shade>) {
  live details = request.details

  <article class="card stack">
    <div class="row">
      <h2>"{@details.purpose} · {kg(@details.kilos)}"</h2>
      <div class="row end">
        <a
          class="button ghost small"
          href="/requests/{request.id}/edit"
          aria-label="Edit {@details.purpose}"
        >
          "Edit"
        </a>
        <RemoveButton request={request}/>
      </div>
    </div>
    <ul class="list">
      for id in [@details.favorite] + @details.alternatives {
        shade = card.first_where(it => it.id == id) else continue
        <li>
          <ShadeTag shade={shade}/>
          if id == @details.favorite { <span class="badge">"Favorite"</span> }
        </li>
      }
    </ul>
  </article>
}

pub view RemoveButton(request: Request) {
  live decision = calls.deciding_on(request)
  live purpose = request.details.purpose

  <button
    class="ghost small"
    aria-label="Remove {@purpose}"
    on.click={
      if await dialog.confirm(
        "Remove “{@purpose}”?",
        accept: "Remove request",
        is_destructive: true,
      ) {
        await Server.requests.remove(@decision.seen)
      }
    }
  >
    "Remove"
  </button>
}

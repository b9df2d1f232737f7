// The first screen, with a vat for each shade.
import locale
import ../../src/account
import ../../src/batches { Summary }
import ../../src/board { Vat }
import ./layout { Shell }
import ./my_requests_screen { PostLink }
import ./vat_views { Legend, OutlookStatus, VatDrawing, Weight }
import ./yarn { Dyed, kg, ShadeTag }

view BoardScreen() at "/" in Shell {
  live vats = await Server.board.vats()
  live is_planner = await Server.account.is_planner()
  live to_do = await Server.batches.to_do()

  <title>"The board"</title>
  <header>
    <hgroup>
      <h1>"The board"</h1>
      <p>"Each request counts toward every shade that it accepts, until it's committed to one."</p>
    </hgroup>
    if not @is_planner and not @vats.is_empty() { <PostLink/> }
  </header>
  for batch in @to_do { <Reminder batch={batch} is_planner={@is_planner}/> }
  if @vats.is_empty() {
    <div class="empty">
      <p>"The mill hasn't listed any shades yet."</p>
      if @is_planner {
        <a class="button primary" href="/shades">"List your first shade"</a>
      }
    </div>
  }
  <Shelf
    id="gathering"
    heading="Invitations are out"
    vats={@vats.filter(it => it.outlook is :gathering(_))}
  />
  <Shelf id="full" heading="Could fill a vat" vats={@vats.filter(it => it.outlook is :fills(_))}/>
  <Shelf
    id="short"
    heading="Still short"
    vats={@vats.filter(it => it.outlook is :short(_) | :unwanted)}
  />
}

view Reminder(batch: Summary, is_planner: Bool) {
  <div class="card row reminder">
    <strong><ShadeTag shade={batch.shade}/></strong>
    <p>
      if not is_planner {
        "You're invited to lot {batch.lot}. Answer by {locale.date_time(batch.reply_by)}."
      } else if batch.stage is :full {
        "Lot {batch.lot} is full, and ready to confirm."
      } else {
        "Lot {batch.lot} has run out of time, {kg(batch.minimum - batch.kilos)} short."
      }
    </p>
    <a class="button end" href="/batches/{batch.id}">"Open lot {batch.lot}"</a>
  </div>
}

view Shelf(heading: Str, vats: List<Vat>, ...div) {
  if not vats.is_empty() {
    <div class="stack" ...>
      <div class="row"><h2>{heading}</h2><div class="end key"><Legend/></div></div>
      <ul class="shelf">
        for vat in vats key vat.shade.id { <li><VatCard vat={vat}/></li> }
      </ul>
    </div>
  }
}

view VatCard(vat: Vat) {
  live favorite = vat.shares.filter(share => share.prefers is none).sum(share => share.kilos)
  live mine = vat.shares.filter(share => share.who?.is_mine == true).sum(share => share.kilos)

  <a class="vat-card" href="/vats/{vat.shade.id}">
    <Dyed shade={vat.shade} class="knit"/>
    <div class="drawing"><VatDrawing vat={vat}/></div>
    <div class="facts">
      <div class="row">
        <h3>{vat.shade.name}</h3>
        if @mine > 0 { <span class="badge end">"Your {kg(@mine)}"</span> }
      </div>
      <Weight kilos={vat.kilos} minimum={vat.shade.minimum}/>
      if vat.kilos > 0 {
        <small class="makeup muted">
          "{kg(@favorite)} favorite, {kg(vat.kilos - @favorite)} would accept"
        </small>
      }
      <OutlookStatus outlook={vat.outlook}/>
    </div>
  </a>
}

// One shade, with the requests that could fill its vat.
import ../../src/account
import ../../src/board { Outlook }
import ./invite_form { InviteForm }
import ./layout { Shell }
import ./share_list { ShareList }
import ./vat_views { Legend, OutlookStatus, VatDrawing, Weight }
import ./yarn { Dyed, kg }

view VatScreen(id: Text) at "/vats/{id}" in Shell {
  live vat = await Server.board.vat(id)
  live is_planner = await Server.account.is_planner()

  <title>{@vat.shade.name}</title>
  <Dyed shade={@vat.shade} class="knit banner"/>
  <header>
    <hgroup>
      <h1>{@vat.shade.name}</h1>
      <p>{explanation(@vat.outlook)}</p>
    </hgroup>
    if @vat.batch_id is some(batch_id) {
      <a class="button" href="/batches/{batch_id}">"See the invitation"</a>
    }
  </header>
  <div class="vat-screen">
    <aside class="card">
      <VatDrawing vat={@vat}/>
      <div>
        <Weight kilos={@vat.kilos} minimum={@vat.shade.minimum}/>
        <OutlookStatus outlook={@vat.outlook}/>
        <Legend/>
      </div>
    </aside>
    if @vat.shares.is_empty() {
      <p class="empty">"Requests that accept this shade will be listed here."</p>
    } else if @is_planner and @vat.outlook is :fills(_) | :gathering(_) {
      <InviteForm vat={@vat} key={@vat.batch_id else ""}/>
    } else {
      <div class="stack">
        <h2>"Who would take it"</h2>
        <ShareList shares={@vat.shares}/>
      </div>
    }
  </div>
}

fn explanation(outlook: Outlook) -> Text {
  match outlook {
    :gathering(_) => "The mill has invited a group, and is gathering their commitments."
    :fills(0) => "The labels whose favorite this is can fill a vat, so nobody has to compromise."
    :fills(1) => "This fills a vat if one request settles for it over its favorite."
    :fills(count) => "This fills a vat if {count} requests settle for it over their favorites."
    :short(kilos) => "Even with everyone who would accept it, this needs another {kg(kilos)}."
    :unwanted => "Nobody is asking for this shade."
  }
}

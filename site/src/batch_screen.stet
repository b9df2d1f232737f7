// One batch, and who is in it.
import ../../src/answers { Answer, Move }
import ../../src/batches { Batch, Place, Stage }
import ./batch_decisions { BatchDecisions }
import ./batches_screen { batch_title, StageStatus, timing }
import ./layout { Shell }
import ./move_question { MoveQuestion }
import ./offer_card { OfferCard }
import ./vat_views { Layer, Layers, Preference, Weight, WhoIs }
import ./yarn { Dyed, kg }

view BatchScreen(id: Text) at "/batches/{id}" in Shell {
  live batch = await Server.batches.one(id)
  live summary = @batch.summary

  // This doesn't follow the batch, so that a yes sends just the move that was asked about.
  var asked: Move? = none

  <title>{batch_title(@summary)}</title>
  <Dyed shade={@summary.shade} class="knit banner"/>
  <header>
    <hgroup>
      <h1>{batch_title(@summary)}</h1>
      <p>{explanation(@summary.stage)}</p>
    </hgroup>
    if @batch.tally is some(tally) { <BatchDecisions batch={@summary} tally={tally}/> }
  </header>
  <div class="vat-screen">
    <Progress batch={@batch}/>
    <div class="stack">
      if @summary.stage is :confirmed { <Afterword places={@batch.places}/> }
      if not @batch.terms.is_blank() {
        <h2>"The mill's terms"</h2>
        <p class="terms">{@batch.terms}</p>
      }
      for place in @batch.places.filter(it => it.offer is not none)
          key place.offer?.request_id else "" {
        offer = place.offer else continue
        <OfferCard
          offer={offer}
          move={place.move}
          purpose={place.who?.purpose else ""}
          batch={@summary}
          on.move={@asked = value}
        />
      }
      if not @batch.places.is_empty() {
        <h2>
          if @summary.stage is :confirmed { "Partners" } else { "Invited" }
        </h2>
        <ul class="list shares">
          for i, place in @batch.places key i { <PlaceRow place={place}/> }
        </ul>
      }
    </div>
  </div>
  if @asked is some(move) { <MoveQuestion move={move} on.close={@asked = none}/> }
}

table explanation(stage: Stage) -> Str {
  :gathering  => "Labels learn each other's names once the batch is confirmed."
  :full       => "The vat is full, and it's for the mill to confirm."
  :overdue    => "The time to answer has run out. The mill can give it longer, or call it off."
  :confirmed  => "This batch is going ahead. The labels in it can see each other's names."
  :called_off => "The mill called this batch off, and freed the kilos that were committed to it."
}

view Afterword(places: List<Place>) {
  if places.all(place => place.who is none) {
    <p class="alert">"This batch went ahead without your kilos."</p>
  } else if places.any(place => place.who?.is_mine == true and place.partner?.contact == "") {
    <p class="alert">
      <span>
        "To let your partners reach you, " <a href="/account">"add your contact details"</a> "."
      </span>
    </p>
  }
}

view Progress(batch: Batch) {
  live summary = batch.summary
  live awaited = batch.places.filter(place => place.answer is :waiting).sum(place => place.kilos)
  live layers = batch.places
    .filter(place => place.answer is :committed | :waiting)
    .map(place => Layer {
      kilos: place.kilos,
      look: if place.answer is :committed { :solid } else { :awaited },
    })

  <aside class="card">
    <Layers shade={@summary.shade} minimum={@summary.minimum} layers={@layers}/>
    <div>
      <Weight kilos={@summary.kilos} minimum={@summary.minimum}/>
      <StageStatus stage={@summary.stage}/>
      if @awaited > 0 { <small class="muted">"{kg(@awaited)} yet to answer"</small> }
      <small class="muted">{timing(@summary)}</small>
    </div>
  </aside>
}

view PlaceRow(place: Place) {
  <li>
    if place.who is none and place.partner is some(partner) {
      <div class="who"><strong>{partner.name}</strong><small>{partner.contact}</small></div>
    } else {
      <WhoIs who={place.who}/>
    }
    <Preference prefers={place.prefers}/>
    <span class="standing">
      <span class="badge {tone(place.answer)}">{answer_name(place.answer)}</span>
    </span>
    <span class="number">{kg(place.kilos)}</span>
  </li>
}

table answer_name(answer: Answer) -> Str {
  :committed           => "Committed"
  :waiting             => "No answer yet"
  :declined            => "Declined"
  :disabled            => "Label disabled"
  :committed_elsewhere => "In another batch"
  :dropped_shade       => "Dropped the shade"
}

table tone(answer: Answer) -> Literal {
  :committed => "success"
  :waiting   => "warning"
  else       => "muted"
}

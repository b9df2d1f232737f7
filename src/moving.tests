// Moving a label's kilos from one batch to another. Oat needs 30 kg and Moss 25.
//
//   Label  Kilos  Favorite  Would accept  Invited to  Committed to
//   ann    20     Moss      Oat           both        lot 1
//   bo     18     Oat                     lot 1       lot 1
//   cy     12     Oat                     lot 1       lot 1
//   di     10     Moss                    lot 2       lot 2
import calls { Seen }
import tasks
import test_tabs { BrowserTab, css }
import server/scenarios { TestClient, becomes_true, checkpoint, kill, start, wait }
import ./answers { Answer, Lot, Move }
import ./batches
import ./main { play }
import ./people
import ./planning
import ./requests
import ./helpers/accounts { departure_of, disable_label, signed_in }
import ./helpers/emails { emails_since }
import ./helpers/labels { edit_request, Label }
import ./helpers/mill { call_off_batch, confirm_batch, invite_to, kilos_in, listed, tally_of }

with scenarios

// `first` is Oat's batch, which is open for 3 days, and `second` is Moss's, which is open for 7.
data TwoLots {
  mill: TestClient,
  oat: Text,
  first: Text,
  second: Text,
  ann: Label,
  bo: Label,
  cy: Label,
  di: Label,
}

fn TwoLots.new() -> TwoLots {
  mill = signed_in("admin")
  (oat, moss) = (listed(mill, "Oat", 30), listed(mill, "Moss", 25))
  ann = Label("ann", "Scarves", 20, moss, [oat])
  bo = Label("bo", "Hats", 18, oat, [])
  cy = Label("cy", "Cardigans", 12, oat, [])
  di = Label("di", "Gloves", 10, moss, [])
  first = invite_to(mill, oat, [ann, bo, cy], days: 3)
  second = invite_to(mill, moss, [ann, di])
  for label in [ann, bo, cy] { label.commit(first) }
  di.commit(second)
  TwoLots { mill, oat, first, second, ann, bo, cy, di }
}

fn TwoLots.kilos(self) -> (Int, Int) {
  expect @mill.send(Server.batches.list()).size == 2
  (kilos_in(@mill, @first), kilos_in(@mill, @second))
}

// What Ann's request reads on each lot.
fn TwoLots.anns_answers(self) -> (Answer, Answer) {
  (@ann.offer(@first).value.answer, @ann.offer(@second).value.answer)
}

// Ann takes her kilos out of lot 1, changes her request, and commits it there again.
fn TwoLots.recommit_ann(self, change: fn(edit requests.Details)) {
  @ann.decline(@first)
  edit_request(@ann.client, @ann.request, change)
  @ann.commit(@first)
}

test "a move takes the kilos to the other batch, and leaves the request as it was" {
  play(() => {
    lots = TwoLots()
    TwoLots { first, second, ann, .. } = lots
    was = ann.client.send(Server.requests.one(ann.request))
    expect ann.question(second).value == Move {
      batch_id: second,
      request_id: ann.request,
      kilos: 20,
      leaving: Lot { batch_id: first, number: 1, shade_name: "Oat" },
    }

    ann.move(second)
    expect lots.kilos() == (30, 30) and lots.anns_answers() == (:committed_elsewhere, :committed)
    now = ann.client.send(Server.requests.one(ann.request))
    expect now.details == was.details and now.batch_id == second
  })
}

test "only a label moves its kilos, only to its invitations, and not by a plain commit" {
  play(() => {
    lots = TwoLots()
    TwoLots { mill, second, ann, bo, di, .. } = lots
    anns = ann.question(second)
    for other in [copy mill, copy di.client] {
      expect other.send(Server.batches.one(second)).places.all(place => place.move is none)
      expect other.send(Server.answers.move(anns)) fails e and e.kind is :not_found
    }

    bos = Seen.of(Move { ..anns.value, request_id: bo.request, kilos: 18 })
    expect bo.client.send(Server.answers.move(bos)) fails e and e.kind is :not_found
    expect ann.commit(second) fails e
      and e.message == "Those kilos are already committed to another batch."
    expect lots.kilos() == (50, 10)
  })
}

test "kilos aren't moved to a shade that the request has dropped" {
  play(() => {
    lots = TwoLots()
    TwoLots { oat, second, ann, .. } = lots
    moving = Server.answers.move(ann.question(second))
    lots.recommit_ann(it => { it.favorite = oat })
    expect ann.possible_move(second) is none
    expect ann.client.send(moving) fails e
      and e.message == "Your request no longer accepts this shade."
    expect lots.kilos() == (50, 10)
  })
}

test "kilos aren't moved out of a confirmed batch, or into one" {
  play(() => {
    lots = TwoLots()
    TwoLots { first, second, ann, di, .. } = lots
    moving = Server.answers.move(ann.question(second))
    di.decline(second)
    edit_request(di.client, di.request, it => { it.kilos = 25 })
    di.commit(second)
    (confirmed, reason) = each(
      (first, "Lot 1 has been confirmed, so those kilos can't leave it."),
      (second, "That batch has already been confirmed."),
    )
    confirm_batch(lots.mill, confirmed)
    expect ann.possible_move(second) is none
    expect ann.client.send(moving) fails e and e.message == reason
    expect lots.kilos() == (50, 25)
  })
}

test "kilos aren't moved to where they are, or from a batch that the question didn't name" {
  play(() => {
    lots = TwoLots()
    TwoLots { mill, oat, first, second, ann, .. } = lots
    asked = ann.question(second)
    in_place = Seen.of(Move { ..asked.value, batch_id: first })
    expect ann.client.send(Server.answers.move(in_place)) fails e
      and e.message == "You've already committed to this batch."

    ink = listed(mill, "Ink", 20)
    ann.decline(first)
    edit_request(ann.client, ann.request, it => { it.alternatives = [oat, ink] })
    ann.commit(invite_to(mill, ink, [ann]))
    expect ann.client.send(Server.answers.move(asked)) fails e
      and e.message == "Those kilos are no longer in lot 1."
    expect mill.send(Server.batches.list()).map(it => it.kilos) == [20, 10, 30]
  })
}

test "a change that has been undone doesn't stop a move" {
  play(() => {
    lots = TwoLots()
    TwoLots { mill, second, ann, .. } = lots
    moving = Server.answers.move(ann.question(second))
    for kilos in [22, 20] {
      lots.recommit_ann(it => { it.kilos = kilos })
    }

    wait(24h * 7)
    mill.send(Server.planning.give_another_week(second))
    ann.client.send(moving)
    expect lots.kilos() == (30, 30)
  })
}

test "however moved kilos are freed, the batch that they left reads Declined" {
  play(() => {
    lots = TwoLots()
    TwoLots { mill, second, ann, .. } = lots
    ann.move(second)
    if each(true, false) { ann.decline(second) } else { disable_label(mill, "ann") }

    expect lots.kilos() == (30, 10)
    expect mill.send(Server.batches.one(lots.first)).places.map(place => place.answer)
      == [:committed, :committed, :declined]
  })
}

test "a move is made whole and once, even if the server crashes or its disk fails" {
  set_time_limit(2m)
  play(() => {
    lots = TwoLots()
    moving = Server.answers.move(lots.ann.question(lots.second))
    same_call = lots.ann.client.with_header("idempotency-key", "only-once")
    _ = simulate(() => same_call.post_call(moving))
    kill()
    start([])
    expect (lots.kilos(), lots.anns_answers()) is ((50, 10), (:committed, :committed_elsewhere))
      | ((30, 30), (:committed_elsewhere, :committed))
    same_call.send(moving)
    expect lots.kilos() == (30, 30)
  })
}

test "of a move and something that it clashes with, sent at once, only one succeeds" {
  set_time_limit(2m)
  play(() => {
    lots = TwoLots()
    TwoLots { mill, first, second, ann, .. } = lots
    moving = Server.answers.move(ann.question(second))

    // Each comes with the lots' kilos if it's the one that succeeds.
    (rival, kilos_otherwise) = each(
      (ann.client.new_call(moving), (30, 30)),
      (ann.client.new_call(Server.answers.decline(ann.offer(first))), (30, 10)),
      (mill.new_call(Server.planning.confirm(tally_of(mill, first))), (50, 10)),
      (mill.new_call(Server.planning.call_off(tally_of(mill, first))), (0, 10)),
      (mill.new_call(Server.planning.call_off(tally_of(mill, second))), (50, 0)),
      (mill.new_call(Server.people.disable(departure_of(mill, "ann"))), (30, 10)),
    )
    (both, leader) = ([ann.client.new_call(moving), rival], each(0, 1))
    replies = simulate(only: [], () => tasks.map_index(2, i => both[(leader + i) % 2].send()))
    expect replies.count(reply => reply.status() == 200) == 1
    has_moved = replies[leader].status() == 200
    expect lots.kilos() == if has_moved { (30, 30) } else { kilos_otherwise }
  })
}

// ## On the screen

const button = "Move 20 kg here"
const elsewhere = "These kilos are committed to another batch."

fn open(label: Label, batch: Str) -> BrowserTab { label.client.open_tab("/batches/{batch}") }

fn TwoLots.ask_ann(self) -> BrowserTab {
  tab = open(@ann, @second)
  tab.click(button)
  expect tab.is_visible("Move your 20 kg out of Oat, lot 1?")
  tab
}

test "a label is asked first, and its move fills both lots without an email" with test_tabs {
  play(() => {
    lots = TwoLots()
    TwoLots { first, second, ann, bo, .. } = lots
    wait(30s)
    since = checkpoint()
    tab = lots.ask_ann()
    expect tab.screen().contains("The others there may be left short of a batch.")
    if each(true, false) { tab.click("Cancel") } else { tab.press("escape") }
    expect lots.kilos() == (50, 10) and tab.is_visible(elsewhere)

    tab.click(button)
    tab.click("Move them")
    expect tab.is_visible("30 of 25 kg") and tab.is_visible("Ready to confirm")
    expect tab.is_visible("Withdraw") and not tab.is_visible(button)
    expect emails_since(since).is_empty()

    bos = open(bo, first)
    expect bos.is_visible("30 of 30 kg") and bos.is_visible("Ready to confirm")
    expect bos.texts(css(".who strong")) == ["You", "Another label", "Another label"]
    expect bos.texts(css(".standing")) == ["Committed", "Committed", "In another batch"]
    expect bos.texts(css(".shares .number")) == ["18 kg", "12 kg", "20 kg"]
    expect not bos.is_visible(button)

    for batch in [first, second] { confirm_batch(lots.mill, batch) }
    expect open(ann, second).texts(css(".who strong")) == ["You", "di"]
    expect open(ann, first).texts(css(".who strong")) == ["Another label", "Another label"]
  })
}

test "a label moves back from the screen of the lot that it left" with test_tabs {
  play(() => {
    lots = TwoLots()
    TwoLots { first, ann, .. } = lots
    was = ann.client.send(Server.requests.one(ann.request))
    tab = lots.ask_ann()
    tab.click("Move them")
    tab.visit("/batches/{first}")
    expect tab.is_visible(elsewhere)
    tab.click(button)
    expect tab.is_visible("Move your 20 kg out of Moss, lot 2?")
    tab.click("Move them")
    expect lots.kilos() == (50, 10) and tab.is_visible("50 of 30 kg")
    expect ann.client.send(Server.requests.one(ann.request)) == was

    tab.click("Withdraw")
    tab.click("Take them back")
    expect lots.kilos() == (30, 10) and lots.anns_answers() == (:declined, :declined)
  })
}

test "other labels' answers don't stop a move, though it leaves a lot short" with test_tabs {
  play(() => {
    lots = TwoLots()
    tab = lots.ask_ann()
    lots.cy.decline(lots.first)
    lots.di.decline(lots.second)
    lots.di.commit(lots.second)
    if each(false, true) { wait(15s) }
    tab.click("Move them")
    expect lots.kilos() == (18, 30)
    expect confirm_batch(lots.mill, lots.first) fails e
      and e.message == "Only 18 kg is committed, and Oat needs 30 kg."
  })
}

const too_late = "The time to answer has run out. Ask the mill for longer."

test "kilos can leave a lot that's out of time, and return once it's given longer" with test_tabs {
  play(() => {
    lots = TwoLots()
    TwoLots { mill, first, ann, .. } = lots
    wait(24h * 4)
    lots.ask_ann().click("Move them")
    expect lots.kilos() == (30, 30)

    tab = open(ann, first)
    expect tab.is_visible(elsewhere) and not tab.is_visible(button)
    expect ann.move(first) fails e and e.message == too_late
    expect lots.kilos() == (30, 30)

    mill.send(Server.planning.give_another_week(first))
    tab.reload()
    tab.click(button)
    tab.click("Move them")
    expect lots.kilos() == (50, 10)
  })
}

// What can happen while Ann's question is open, with what she's then told and the lots' kilos.
table Mishap  | reason: Str                                     | kilos: (Int, Int) {
  out_of_time | too_late                                        | (50, 10)
  called_off  | "That batch has been called off."               | (50, 0)
  withdrawn   | "Those kilos are no longer in lot 1."           | (30, 10)
  reweighed   | "Your request has changed from 20 kg to 22 kg." | (52, 10)
  confirmed   | "Lot 1 has been confirmed, so those kilos can't leave it." | (50, 10)
}

test "a move that's overtaken while its question is open is refused in words" with test_tabs {
  set_time_limit(2m)
  play(() => {
    (lots, mishap) = (TwoLots(), each(Mishap.all))
    if mishap is :out_of_time { wait(24h * 7 - 1m) }
    tab = lots.ask_ann()

    // The screen may or may not hear of it before she answers.
    has_heard = each(false, true)
    if not has_heard { tab.set_network(:offline) }
    match mishap {
      :out_of_time => wait(1m)
      :called_off => call_off_batch(lots.mill, lots.second)
      :withdrawn => lots.ann.decline(lots.first)
      :reweighed => lots.recommit_ann(it => { it.kilos = 22 })
      :confirmed => confirm_batch(lots.mill, lots.first)
    }

    if has_heard { wait(15s) }
    tab.click("Move them")
    tab.set_network(:ok)
    expect becomes_true(15s, () => tab.is_visible(mishap.reason))
    expect lots.kilos() == mishap.kilos
    expect becomes_true(15s, () => not tab.is_visible(button))
    expect tab.is_visible("Commit 20 kg") == (mishap is :withdrawn)
    expect tab.is_visible("Move 22 kg here") == (mishap is :reweighed)
  })
}

test "a label whose new lot is called off has declined the old, and can commit" with test_tabs {
  play(() => {
    lots = TwoLots()
    lots.ann.move(lots.second)
    call_off_batch(lots.mill, lots.second)
    tab = open(lots.ann, lots.first)
    expect tab.is_visible("30 of 30 kg") and not tab.screen().contains("yet to answer")
    expect tab.texts(css(".who strong")) == ["Another label", "Another label", "You"]
    expect tab.texts(css(".standing")) == ["Committed", "Committed", "Declined"]
    tab.click("Commit 20 kg")
    expect tab.is_visible("50 of 30 kg")
  })
}

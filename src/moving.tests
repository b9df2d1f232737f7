// Moving a label's kilos from one batch to another. Oat needs 30 kg and Moss 25.
//
//   Label  Kilos  Favorite  Would accept  Invited to  Committed to
//   ann    20     Moss      Oat           both        lot 1
//   bo     18     Oat                     lot 1       lot 1
//   cy     12     Oat                     lot 1       lot 1
//   di     10     Moss                    lot 2       lot 2
import calls { Seen }
import tasks
import server/scenarios { TestClient, kill, start, wait }
import ./account { signed_in }
import ./answers { Answer, Lot, Move }
import ./batches
import ./main { play }
import ./people { departure_of, disable_label }
import ./planning { Tally }
import ./requests { edit_request }
import ./season { Label }
import ./shades { listed }

with scenarios

// `first` is Oat's batch, which is open for 3 days, and `second` is Moss's, which is open for 7.
data TwoLots {
  mill: TestClient,
  oat: Text,
  first: Text,
  second: Text,
  ann: Label,
  bo: Label,
  cy: Label,
  di: Label,
}

fn TwoLots.new() -> TwoLots {
  mill = signed_in("admin")
  (oat, moss) = (listed(mill, "Oat", 30), listed(mill, "Moss", 25))
  ann = Label("ann", "Scarves", 20, moss, [oat])
  bo = Label("bo", "Hats", 18, oat, [])
  cy = Label("cy", "Cardigans", 12, oat, [])
  di = Label("di", "Gloves", 10, moss, [])
  first = mill.send(Server.planning.invite(oat, [ann.request, bo.request, cy.request], 3, ""))
  second = mill.send(Server.planning.invite(moss, [ann.request, di.request], 7, ""))
  for label in [ann, bo, cy] { label.commit(first) }
  di.commit(second)
  TwoLots { mill, oat, first, second, ann, bo, cy, di }
}

fn TwoLots.kilos(self) -> (Int, Int) {
  [second, first] = @mill.send(Server.batches.list()) else panic("there are two")
  (first.kilos, second.kilos)
}

fn TwoLots.tally(self, batch: Str) -> Seen<Tally> {
  Seen.of(@mill.send(Server.batches.one(batch)).tally else panic("the batch has ended"))
}

fn TwoLots.confirm(self, batch: Str) { @mill.send(Server.planning.confirm(@tally(batch))) }
fn TwoLots.call_off(self, batch: Str) { @mill.send(Server.planning.call_off(@tally(batch))) }

// What Ann's request reads on each lot.
fn TwoLots.anns_answers(self) -> (Answer, Answer) {
  (@ann.offer(@first).value.answer, @ann.offer(@second).value.answer)
}

// Ann takes her kilos out of lot 1, changes her request, and commits it there again.
fn TwoLots.recommit_ann(self, change: fn(edit requests.Details)) {
  @ann.decline(@first)
  edit_request(@ann.client, @ann.request, change)
  @ann.commit(@first)
}

test "a move takes the kilos to the other batch, and leaves the request as it was" {
  play(() => {
    lots = TwoLots()
    TwoLots { first, second, ann, .. } = lots
    was = ann.client.send(Server.requests.one(ann.request))
    expect ann.question(second).value == Move {
      batch_id: second,
      request_id: ann.request,
      kilos: 20,
      leaving: Lot { batch_id: first, number: 1, shade_name: "Oat" },
    }

    ann.move(second)
    expect lots.kilos() == (30, 30) and lots.anns_answers() == (:committed_elsewhere, :committed)
    now = ann.client.send(Server.requests.one(ann.request))
    expect now.details == was.details and now.batch_id == second
  })
}

test "only a label moves its kilos, only to its invitations, and not by a plain commit" {
  play(() => {
    lots = TwoLots()
    TwoLots { mill, second, ann, bo, di, .. } = lots
    anns = ann.question(second)
    for other in [copy mill, copy di.client] {
      expect other.send(Server.batches.one(second)).places.all(place => place.move is none)
      expect other.send(Server.answers.move(anns)) fails e and e.kind is :not_found
    }

    bos = Seen.of(Move { ..anns.value, request_id: bo.request, kilos: 18 })
    expect bo.client.send(Server.answers.move(bos)) fails e and e.kind is :not_found
    expect ann.commit(second) fails e
      and e.message == "Those kilos are already committed to another batch."
    expect lots.kilos() == (50, 10)
  })
}

test "kilos aren't moved to a shade that the request has dropped" {
  play(() => {
    lots = TwoLots()
    TwoLots { oat, second, ann, .. } = lots
    moving = Server.answers.move(ann.question(second))
    lots.recommit_ann(it => { it.favorite = oat })
    expect ann.possible_move(second) is none
    expect ann.client.send(moving) fails e
      and e.message == "Your request no longer accepts this shade."
    expect lots.kilos() == (50, 10)
  })
}

test "kilos aren't moved out of a confirmed batch, or into one" {
  play(() => {
    lots = TwoLots()
    TwoLots { first, second, ann, di, .. } = lots
    moving = Server.answers.move(ann.question(second))
    di.decline(second)
    edit_request(di.client, di.request, it => { it.kilos = 25 })
    di.commit(second)
    (confirmed, reason) = each(
      (first, "Lot 1 has been confirmed, so those kilos can't leave it."),
      (second, "That batch has already been confirmed."),
    )
    lots.confirm(confirmed)
    expect ann.possible_move(second) is none
    expect ann.client.send(moving) fails e and e.message == reason
    expect lots.kilos() == (50, 25)
  })
}

test "kilos aren't moved to where they are, or from a batch that the question didn't name" {
  play(() => {
    lots = TwoLots()
    TwoLots { mill, oat, first, second, ann, .. } = lots
    asked = ann.question(second)
    in_place = Seen.of(Move { ..asked.value, batch_id: first })
    expect ann.client.send(Server.answers.move(in_place)) fails e
      and e.message == "You've already committed to this batch."

    ink = listed(mill, "Ink", 20)
    ann.decline(first)
    edit_request(ann.client, ann.request, it => { it.alternatives = [oat, ink] })
    ann.commit(mill.send(Server.planning.invite(ink, [ann.request], 7, "")))
    expect ann.client.send(Server.answers.move(asked)) fails e
      and e.message == "Those kilos are no longer in lot 1."
    expect mill.send(Server.batches.list()).map(it => it.kilos) == [20, 10, 30]
  })
}

test "a change that has been undone doesn't stop a move" {
  play(() => {
    lots = TwoLots()
    TwoLots { mill, second, ann, .. } = lots
    moving = Server.answers.move(ann.question(second))
    for kilos in [22, 20] {
      lots.recommit_ann(it => { it.kilos = kilos })
    }

    wait(24h * 7)
    mill.send(Server.planning.give_another_week(second))
    ann.client.send(moving)
    expect lots.kilos() == (30, 30)
  })
}

test "however moved kilos are freed, the batch that they left reads Declined" {
  play(() => {
    lots = TwoLots()
    TwoLots { mill, second, ann, .. } = lots
    ann.move(second)
    if each(true, false) { ann.decline(second) } else { disable_label(mill, "ann") }

    expect lots.kilos() == (30, 10)
    expect mill.send(Server.batches.one(lots.first)).places.map(place => place.answer)
      == [:committed, :committed, :declined]
  })
}

test "a move is made whole and once, even if the server crashes or its disk fails" {
  set_time_limit(2m)
  play(() => {
    lots = TwoLots()
    moving = Server.answers.move(lots.ann.question(lots.second))
    same_call = lots.ann.client.with_header("idempotency-key", "only-once")
    _ = simulate(() => same_call.post_call(moving))
    kill()
    start([])
    expect (lots.kilos(), lots.anns_answers()) is ((50, 10), (:committed, :committed_elsewhere))
      | ((30, 30), (:committed_elsewhere, :committed))
    same_call.send(moving)
    expect lots.kilos() == (30, 30)
  })
}

test "of a move and something that it clashes with, sent at once, only one succeeds" {
  set_time_limit(2m)
  play(() => {
    lots = TwoLots()
    TwoLots { mill, first, second, ann, .. } = lots
    moving = Server.answers.move(ann.question(second))

    // Each comes with the lots' kilos if it's the one that succeeds.
    (rival, kilos_otherwise) = each(
      (ann.client.new_call(moving), (30, 30)),
      (ann.client.new_call(Server.answers.decline(ann.offer(first))), (30, 10)),
      (mill.new_call(Server.planning.confirm(lots.tally(first))), (50, 10)),
      (mill.new_call(Server.planning.call_off(lots.tally(first))), (0, 10)),
      (mill.new_call(Server.planning.call_off(lots.tally(second))), (50, 0)),
      (mill.new_call(Server.people.disable(departure_of(mill, "ann"))), (30, 10)),
    )
    (both, leader) = ([ann.client.new_call(moving), rival], each(0, 1))
    replies = simulate(only: [], () => tasks.map_index(2, i => both[(leader + i) % 2].send()))
    expect replies.count(reply => reply.status() == 200) == 1
    has_moved = replies[leader].status() == 200
    expect lots.kilos() == if has_moved { (30, 30) } else { kilos_otherwise }
  })
}

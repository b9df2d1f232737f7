import tasks
import server/scenarios { kill, start, wait }
import ./main { play }
import ./requests
import ./helpers/labels { edit_request }
import ./helpers/mill { invite_to, kilos_in }
import ./helpers/season { Season }

with scenarios

test "a request that's invited to two batches can commit to only one at a time" {
  play(() => {
    Season { mill, oat, ink, ann, bo, cy, .. } = Season()
    (first, second) = (invite_to(mill, oat, [ann, bo]), invite_to(mill, ink, [ann, cy]))
    ann.commit(first)
    expect ann.commit(second) fails e and e.message.contains("committed to another batch")
    expect ann.decline(second) fails e and e.message.contains("committed to another batch")
    expect ann.commit(first) fails e and e.message == "You've already committed to this batch."
    expect (kilos_in(mill, first), kilos_in(mill, second)) == (18, 0)

    ann.decline(first)
    ann.commit(second)
    expect (kilos_in(mill, first), kilos_in(mill, second)) == (0, 18)
  })
}

test "of two commitments that are sent at once, exactly one is kept" {
  play(() => {
    Season { mill, oat, ink, ann, bo, cy, .. } = Season()
    both = [invite_to(mill, oat, [ann, bo]), invite_to(mill, ink, [ann, cy])]
    commits = both.map(batch => Server.answers.commit(ann.offer(batch)))
    replies = simulate(only: [], () => tasks.map_index(2, i => ann.client.post_call(commits[i])))
    expect replies.count(reply => reply.status() == 200) == 1
    expect both.map(batch => kilos_in(mill, batch)).sorted() == [0, 18]
  })
}

test "a commitment counts once, even if the server crashes or its disk fails" {
  play(() => {
    season = Season()
    batch = invite_to(season.mill, season.oat, [season.ann, season.bo])
    committing = Server.answers.commit(season.ann.offer(batch))
    same_call = season.ann.client.with_header("idempotency-key", "only-once")
    _ = simulate(() => same_call.post_call(committing))
    same_call.send(committing)
    kill()
    start([])
    expect kilos_in(season.mill, batch) == 18
  })
}

test "a committed request can't be edited, removed or invited again" {
  play(() => {
    Season { mill, oat, ink, ann, bo, cy, .. } = Season()
    ann.commit(invite_to(mill, oat, [ann, bo]))
    removing = Server.requests.remove(Seen.of(ann.client.send(Server.requests.one(ann.request))))
    expect ann.client.send(removing) fails e and e.message.contains("committed to a batch")
    expect mill.send(removing) fails e and e.message.contains("committed to a batch")
    expect edit_request(ann.client, ann.request, it => { it.kilos = 1 }) fails e
      and e.message.contains("committed to a batch")
    expect invite_to(mill, ink, [ann, cy]) fails e
      and e.message.contains("committed to another batch")
  })
}

test "an old screen can't commit other kilos, or to a shade that has been dropped" {
  play(() => {
    Season { mill, oat, ann, bo, .. } = Season()
    committing = Server.answers.commit(bo.offer(invite_to(mill, oat, [ann, bo])))
    edit_request(bo.client, bo.request, it => { it.kilos = 120 })
    expect bo.client.send(committing) fails e and e.code == "changed_elsewhere"
    edit_request(bo.client, bo.request, it => { it.alternatives = [] })
    expect bo.client.send(committing) fails e and e.message.contains("no longer accepts this shade")
  })
}

test "nobody answers for another label, or without an invitation" {
  play(() => {
    Season { mill, oat, ann, bo, di, .. } = Season()
    anns = ann.offer(invite_to(mill, oat, [ann, bo]))
    for other in [copy mill, copy bo.client] {
      expect other.send(Server.answers.commit(anns)) fails e and e.kind is :not_found
      expect other.send(Server.answers.decline(anns)) fails e and e.kind is :not_found
    }

    forged = Seen.of(Offer { ..anns.value, request_id: di.request, kilos: 5 })
    expect di.client.send(Server.answers.commit(forged)) fails e and e.kind is :not_found
  })
}

test "once the time has run out, a label can withdraw but not commit" {
  play(() => {
    Season { mill, oat, ann, bo, .. } = Season()
    batch = invite_to(mill, oat, [ann, bo])
    wait(24h * 7 - 1m)
    ann.commit(batch)
    wait(1m)
    expect bo.commit(batch) fails e and e.message.contains("has run out")
    ann.decline(batch)
    expect kilos_in(mill, batch) == 0
  })
}

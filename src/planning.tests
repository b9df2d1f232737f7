import tasks
import test_tabs { css }
import server/scenarios { checkpoint, wait }
import ./answers
import ./batches
import ./main { play }
import ./requests
import ./shades
import ./helpers/emails { emails_since }
import ./helpers/labels { Label }
import ./helpers/mill { call_off_batch, confirm_batch, invite_to, kilos_in, lots, tally_of }
import ./helpers/season { Season }

with scenarios

test "a group has to accept the shade, and be able to fill its vat" {
  play(() => {
    Season { mill, oat, ann, cy, di, .. } = Season()
    expect invite_to(mill, oat, [ann, di]) fails e
      and e.message == "That group comes to 23 kg, and Oat needs 30 kg."
    expect invite_to(mill, oat, [ann, ann]) fails e and e.message.contains("comes to 18 kg")
    expect invite_to(mill, oat, [ann, cy]) fails e
      and e.message.contains("doesn't accept this shade")
    expect mill.send(Server.planning.invite(oat, ["gone"], 7, "")) fails e
      and e.message.contains("has been removed")
    expect mill.send(Server.batches.list()).is_empty()
  })
}

const unmarked = "One of those requests now prefers another shade, so nothing was sent."

test "an unmarked compromise stops an invitation, but any other fault is told first" {
  play(() => {
    (Season { mill, oat, ann, bo, cy, di, .. }, since) = (Season(), checkpoint())
    (short, unwilling) = ([ann.request, di.request], [ann.request, bo.request, cy.request])
    expect mill.send(Server.planning.invite(oat, short, 7, "", marked: [])) fails e
      and e.message == "That group comes to 23 kg, and Oat needs 30 kg."
    expect mill.send(Server.planning.invite(oat, unwilling, 7, "", marked: [])) fails e
      and e.message == "One of those requests doesn't accept this shade."

    group = [ann.request, bo.request]
    expect mill.send(Server.planning.invite(oat, group, 7, "", marked: [])) fails e
      and e.message == unmarked
    expect lots(mill) == [] and emails_since(since).is_empty()

    _ = mill.send(Server.planning.invite(oat, group, 7, "Soon", marked: [bo.request]))
    expect lots(mill) == ["1 Oat, Soon: ann bo"] and emails_since(since).size == 2
  })
}

test "inviting more is refused in the same order, and asks nothing of those already invited" {
  play(() => {
    Season { mill, oat, ann, bo, cy, di, .. } = Season()
    batch = invite_to(mill, oat, [ann, bo], terms: "Soon")
    unwilling = [di.request, cy.request]
    expect mill.send(Server.planning.invite_more(batch, unwilling, marked: [])) fails e
      and e.message == "One of those requests doesn't accept this shade."

    (group, since) = ([bo.request, di.request, di.request], checkpoint())
    expect mill.send(Server.planning.invite_more(batch, group, marked: [])) fails e
      and e.message == unmarked
    expect emails_since(since, to: "di").is_empty()

    mill.send(Server.planning.invite_more(batch, group, marked: [di.request]))
    expect lots(mill) == ["1 Oat, Soon: ann bo di"] and emails_since(since, to: "di").size == 1
  })
}

test "a shade has one gathering batch, and can't be retired meanwhile" {
  play(() => {
    Season { mill, oat, ink, ann, bo, cy, .. } = Season()
    _ = invite_to(mill, oat, [ann, bo])
    expect invite_to(mill, oat, [ann, bo]) fails e
      and e.message == "Oat already has an open invitation."
    expect mill.send(Server.shades.set_retired(oat, true)) fails e
      and e.message.contains("open invitation")

    mill.send(Server.shades.set_retired(ink, true))
    expect invite_to(mill, ink, [cy]) fails e and e.message == "The mill no longer offers Ink."
  })
}

test "a label sees a batch only once it's invited, which only a planner can do" {
  play(() => {
    Season { mill, oat, ann, bo, di, .. } = Season()
    batch = invite_to(mill, oat, [ann, bo])
    inviting_di = Server.planning.invite_more(batch, [di.request])
    expect di.client.send(inviting_di) fails e and e.kind is :forbidden
    expect di.client.send(Server.batches.one(batch)) fails e and e.kind is :not_found
    expect di.client.send(Server.batches.list()).is_empty()

    mill.send(inviting_di)
    expect di.client.send(Server.batches.one(batch)).places.map(it => it.who?.label else "?")
      == ["?", "?", "di"]
    expect di.client.send(Server.batches.list()).size == 1

    wait(24h * 7)
    expect mill.send(inviting_di) fails e and e.message.contains("has run out")
  })
}

test "a batch is confirmed only at the minimum that's in force, which it then keeps" {
  play(() => {
    season = Season()
    Season { mill, oat, .. } = season
    batch = season.fill_oat()
    _ = mill.send(Server.shades.set_minimum(oat, calls.Edit.of(30, 31)))
    expect confirm_batch(mill, batch) fails e
      and e.message == "Only 30 kg is committed, and Oat needs 31 kg."

    _ = mill.send(Server.shades.set_minimum(oat, calls.Edit.of(31, 30)))
    confirm_batch(mill, batch)
    _ = mill.send(Server.shades.set_minimum(oat, calls.Edit.of(30, 99)))
    expect mill.send(Server.batches.one(batch)).summary.minimum == 30
  })
}

test "a planner can't decide on a group that has changed since they saw it" {
  play(() => {
    season = Season()
    batch = season.fill_oat()
    seen = tally_of(season.mill, batch)
    season.di.commit(batch)
    for decision in [Server.planning.confirm(seen), Server.planning.call_off(seen)] {
      expect season.mill.send(decision) fails e and e.code == "changed_elsewhere"
      expect season.ann.client.send(decision) fails e and e.kind is :forbidden
    }
  })
}

test "nobody joins, leaves or calls off a confirmed batch" {
  play(() => {
    season = Season()
    Season { mill, ann, di, .. } = season
    batch = season.fill_oat()
    late_calls = [
      (copy ann.client, Server.answers.decline(ann.offer(batch))),
      (copy di.client, Server.answers.commit(di.offer(batch))),
      (copy mill, Server.planning.call_off(tally_of(mill, batch))),
      (copy mill, Server.planning.invite_more(batch, [di.request])),
      (copy mill, Server.planning.give_another_week(batch)),
    ]
    confirm_batch(mill, batch)
    for (client, call) in late_calls {
      expect client.send(call) fails e and e.message == "That batch has already been confirmed."
    }
  })
}

test "if a label withdraws as the planner confirms, only one of them succeeds" {
  play(() => {
    season = Season()
    batch = season.fill_oat()
    both = [
      season.mill.new_call(Server.planning.confirm(tally_of(season.mill, batch))),
      season.bo.client.new_call(Server.answers.decline(season.bo.offer(batch))),
    ]
    first = each(0, 1)
    replies = simulate(only: [], () => tasks.map_index(2, i => both[(first + i) % 2].send()))
    expect replies.count(reply => reply.status() == 200) == 1
    summary = season.mill.send(Server.batches.one(batch)).summary
    expect (summary.stage, summary.kilos) is (:confirmed, 30) | (:gathering, 18)
  })
}

test "calling a batch off frees its requests, and its shade" {
  play(() => {
    season = Season()
    first = season.fill_oat()
    late_commit = Server.answers.commit(season.di.offer(first))
    call_off_batch(season.mill, first)
    expect season.di.client.send(late_commit) fails e and e.message.contains("called off")
    expect kilos_in(season.mill, first) == 0 and kilos_in(season.mill, season.fill_oat()) == 30
  })
}

test "a shade that a batch has had can't be removed, even once nobody wants it" {
  play(() => {
    Season { mill, rust, .. } = Season()
    ed = Label("ed", "Socks", 20, rust, [])
    call_off_batch(mill, invite_to(mill, rust, [ed]))
    ed.client.send(Server.requests.remove(Seen.of(ed.client.send(Server.requests.one(ed.request)))))
    expect mill.send(Server.shades.remove(rust)) fails e and e.message.contains("Retire it instead")
  })
}

test "another week lets a late label commit" {
  play(() => {
    season = Season()
    batch = season.fill_oat()
    extending = Server.planning.give_another_week(batch)
    expect season.mill.send(extending) fails e and e.message == "This invitation is still open."
    wait(24h * 8)
    season.mill.send(extending)
    wait(24h * 7 - 1m)
    season.di.commit(batch)
    wait(1m)
    expect not season.mill.send(Server.batches.one(batch)).summary.is_open
    confirm_batch(season.mill, batch)
  })
}

// ## Through the page

test "a planner invites the suggested group, and then one more" with test_tabs {
  play(() => {
    Season { mill, oat, .. } = Season()
    tab = mill.open_tab("/vats/{oat}")
    expect tab.texts(css(".who strong")) == ["ann", "bo", "di"]
    expect tab.count(css(".shares .badge")) == 1
    expect tab.has_text(css(".shares li:nth-child(2)"), "Has to compromise")
    expect tab.is_visible("30 kg chosen") and tab.count(css(".knock-on")) == 0

    tab.click("Invite bo for Hats")
    expect tab.is_visible("18 kg chosen, 12 kg short") and tab.is_disabled("Send invitations")
    tab.click("Invite bo for Hats")
    tab.type("Time to answer", "3 days")
    tab.click("Send invitations")
    expect tab.is_visible("30 kg yet to answer") and tab.has_text(css("aside"), "Mar 4, 2027")

    tab.click("Invite more")
    expect tab.is_disabled("Invite bo for Hats")
    tab.click("Invite di for Gloves")
    expect tab.is_visible("5 kg more chosen")
    tab.click("Invite them too")
    expect tab.is_visible("35 kg yet to answer")
  })
}

test "a planner is warned when a group would leave another shade short" with test_tabs {
  play(() => {
    Season { mill, ink, .. } = Season()
    tab = mill.open_tab("/vats/{ink}")

    // Without Di, Oat has exactly its minimum, and Moss was short already.
    tab.click("Invite di for Gloves")
    expect tab.count(css(".knock-on")) == 0
    tab.click("Invite ann for Scarves")
    expect tab.texts(css(".knock-on")) == ["Oat 18 kg short"]
  })
}

// Sending the mill's plan.
import calls { Edit, Seen }
import tasks
import server/scenarios { TestClient, checkpoint, kill, start, wait }
import ./allotting { Group, Wish }
import ./batches
import ./board
import ./main { play }
import ./plan
import ./plannable { dye_of }
import ./requests
import ./shades
import ./helpers/accounts { disable_label, invited, joined }
import ./helpers/demand { busy_season, drawn }
import ./helpers/emails { emails_since }
import ./helpers/labels { edit_request, Label, posted }
import ./helpers/mill { confirm_batch, invite_to, listed, lots, outline, plan_call }
import ./helpers/six_labels { SixLabels }

with scenarios

const both_lots: List<Text> = ["1 Moss, For Moss: ann di", "2 Oat, For Oat: bo cy ed"]

test "sending makes an ordinary batch of each vat, whose labels meet only each other" {
  play(() => {
    (six, (clerk, _)) = (SixLabels(), invited("clerk", :planner))
    SixLabels { mill, ann, bo, cy, di, ed, flo, .. } = six
    (plan, since, days) = (six.plan(), checkpoint(), each(3, 7, 14))
    edit_request(flo.client, flo.request, it => { it.kilos = 10 })
    expect ann.client.send(plan_call(plan)) fails e and e.kind is :forbidden
    sent_at = Clock.now()
    _ = mill.send(plan_call(plan, days))
    expect clerk.send(plan_call(plan)) fails e and e.code == "changed_elsewhere"
    expect lots(six.mill) == both_lots and outline(six.plan()) == "left: flo; aside: 5"
    expect ["ann", "bo", "cy", "di", "ed", "flo"].map(name => emails_since(since, to: name).size)
      == [1, 1, 1, 1, 1, 0]

    [oat, moss] = mill.send(Server.batches.list()) else panic("there are two lots")
    expect oat.kilos == 0 and moss.kilos == 0 and oat.reply_by == moss.reply_by
    expect 0s <= oat.reply_by - (sent_at + 24h * days) < 1m
    for label in [ann, di] { label.commit(moss.id) }
    for label in [bo, cy, ed] { label.commit(oat.id) }
    expect ann.partners_shown(moss.id) == ["?", "?"]

    for lot in [moss, oat] { confirm_batch(mill, lot.id) }
    expect ann.partners_shown(moss.id) == ["ann", "di"]
    expect ann.client.send(Server.batches.one(oat.id)) fails e and e.kind is :not_found
  })
}

// Most of these leave both vats full, and are to the one that's sent last.
type Upset =
  | more_kilos
  | fewer_kilos
  | another_shade
  | another_favorite
  | dropped_shade
  | removed
  | disabled
  | invited_elsewhere
  | committed_elsewhere
  | higher_minimum
  | lower_minimum
  | retired
  | gathering

fn upset(six: SixLabels, how: Upset) {
  SixLabels { mill, oat, rust, bo, ed, flo, .. } = six
  match how {
    :more_kilos => edit_request(bo.client, bo.request, it => { it.kilos = 19 })
    :fewer_kilos => edit_request(bo.client, bo.request, it => { it.kilos = 17 })
    :another_shade => edit_request(bo.client, bo.request, it => it.alternatives.push(rust))
    :another_favorite => edit_request(ed.client, ed.request, it => {
      (it.favorite, it.alternatives) = (copy oat, [rust])
    })
    :dropped_shade => edit_request(ed.client, ed.request, it => it.alternatives.clear())
    :removed =>
      mill.send(Server.requests.remove(Seen.of(ed.client.send(Server.requests.one(ed.request)))))
    :disabled => disable_label(mill, "ed")
    :invited_elsewhere | :committed_elsewhere => {
      batch = invite_to(mill, rust, [ed, Label { ..flo, request: posted(flo.client, 40, rust) }])
      if how is :committed_elsewhere { ed.commit(batch) }
    }
    :higher_minimum => _ = mill.send(Server.shades.set_minimum(oat, Edit.of(30, 31)))
    :lower_minimum => _ = mill.send(Server.shades.set_minimum(oat, Edit.of(30, 29)))
    :retired => mill.send(Server.shades.set_retired(oat, true))
    :gathering => _ = invite_to(mill, oat, [Label { ..flo, request: posted(flo.client, 40, oat) }])
  }
}

test "nothing is sent if one of the plan's requests or shades has changed" {
  play(() => {
    six = SixLabels()
    plan = six.plan()
    upset(six, each(Upset.all))
    wait(30s)
    (before, since) = (lots(six.mill), checkpoint())
    expect six.mill.send(plan_call(plan)) fails e and e.code == "changed_elsewhere"
    expect lots(six.mill) == before and emails_since(since).is_empty()
  })
}

test "other changes don't stop a plan, and add nobody to it" {
  play(() => {
    six = SixLabels()
    SixLabels { mill, oat, moss, rust, ann, bo, .. } = six
    edit_request(ann.client, ann.request, it => { it.alternatives = [moss, rust] })
    plan = six.plan()
    edit_request(ann.client, ann.request, it => { it.alternatives = [rust, moss] })
    edit_request(bo.client, bo.request, it => { it.purpose = "Berets" })
    for kilos in [19, 18] {
      edit_request(bo.client, bo.request, it => { it.kilos = kilos })
    }

    _ = posted(six.flo.client, 50, oat)
    _ = mill.send(Server.shades.set_minimum(rust, Edit.of(40, 9)))
    _ = listed(mill, "Ink")
    disable_label(mill, "flo")
    _ = mill.send(plan_call(plan))
    expect lots(six.mill) == both_lots
  })
}

// Makes a proposal whose hash is right, whether or not the planner would have made it.
fn proposal_for(mill: TestClient, shade_id: Str, labels: [Label]) -> Proposal {
  members = labels.map(label => {
    details = label.client.send(Server.requests.one(label.request)).details
    Wish {
      id: label.request,
      kilos: details.kilos,
      favorite: details.favorite,
      alternatives: details.alternatives,
    }
  })

  Proposal(Group { dye: dye_of(mill.send(Server.board.vat(shade_id)).shade), members })
}

// The page never sends these, but anyone at the mill could.
test "a made-up plan is refused whole, even if each vat's hash is right" {
  play(() => {
    six = SixLabels()
    (plan, since) = (six.plan(), checkpoint())
    (moss, oat) = (copy plan.proposals[0], copy plan.proposals[1])
    oat_with_ann = copy six.plan([six.moss]).proposals[0]
    terms = [six.moss, six.oat].map(shade_id => VatTerms { shade_id, terms: "" })
    send = Server.plan.send(Seen.of([moss, oat_with_ann]), terms, 7)
    expect six.mill.send(send) fails e and e.message == "That plan has a request twice."
    expect six.mill.send(Server.plan.send(Seen.of([moss, oat]), terms[..1], 7)) fails e
      and e.message == "One of those vats has no terms."
    expect six.mill.send(Server.plan.send(Seen.of(List<Proposal>()), terms, 7)) fails e
      and e.message == "There's no vat to send."

    for (forged, why) in [
      (proposal_for(six.mill, six.oat, [six.bo, six.ed]), "comes to 24 kg"),
      (proposal_for(six.mill, six.oat, [six.bo, six.cy, six.flo]), "doesn't accept this shade"),
      (proposal_for(six.mill, six.moss, [six.bo, six.cy]), "already has an open invitation"),
    ] {
      expect six.mill.send(Server.plan.send(Seen.of([moss, forged]), terms, 7)) fails e
        and e.message.contains(why)
    }

    expect lots(six.mill) == [] and emails_since(since).is_empty()
  })
}

test "if two planners send plans that share a request at once, only one is sent" {
  play(() => {
    (six, (clerk, _)) = (SixLabels(), invited("clerk", :planner))
    both = [
      six.mill.new_call(plan_call(six.plan([six.oat]))),
      clerk.new_call(plan_call(six.plan([six.moss]))),
    ]
    first = each(0, 1)
    replies = simulate(only: [], () => tasks.map_index(2, i => both[(first + i) % 2].send()))
    expect replies.count(reply => reply.status() == 200) == 1
    expect lots(six.mill) is ["1 Moss, For Moss: ann di"] | ["1 Oat, For Oat: ann bo cy ed"]
  })
}

test "a crash while sending leaves both lots or neither" {
  set_time_limit(5m)
  play(() => {
    six = SixLabels()
    call = plan_call(six.plan())
    same_call = six.mill.with_header("idempotency-key", "only-once")
    _ = simulate(() => same_call.post_call(call))
    made = lots(six.mill)
    expect made == both_lots or made == []

    // The page sends it again if it had no answer.
    _ = same_call.send(call)
    kill()
    start([])
    expect lots(six.mill) == both_lots
  })
}

test "a busy season's plan is the same each time, and makes one lot for each vat" {
  set_time_limit(5m)
  play(() => {
    (six, demand) = (SixLabels(), drawn(1, busy_season))
    var ids = Map<Text, Text>()
    for dye in demand.dyes { ids[dye.id] = listed(six.mill, dye.id, dye.minimum) }
    for number, wishes in demand.wishes.chunks(25) {
      label = joined("label{number}")
      for wish in wishes {
        others = wish.alternatives.filter_map(id => copy ids.get(id))
        _ = posted(label, wish.kilos, ids.get(wish.favorite) else six.rust, others)
      }
    }

    plan = six.plan([six.oat, six.moss, six.rust])
    expect plan == six.plan([six.oat, six.moss, six.rust]) and plan.vats.size >= 15
    _ = six.mill.send(plan_call(plan))
    expect lots(six.mill) == List.filled_by(plan.vats.size, at => {
      (name, shares) = (plan.vats[at].shade.name, plan.vats[at].shares)
      labels = shares.map(share => Text(share.who?.label else "?")).sorted()
      Text("{at + 1} {name}, For {name}: {labels.join(" ")}")
    })
  })
}

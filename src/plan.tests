// What the mill's plan has in it. The weights are worked out by hand.
import server/scenarios { anonymous, wait }
import ./board
import ./main { play }
import ./people
import ./planning
import ./shades
import ./helpers/accounts { disable_label, id_of }
import ./helpers/labels { edit_request, posted }
import ./helpers/mill { invite_to, listed, outline, tally_of }
import ./helpers/six_labels { SixLabels }

with scenarios

const first_plan = "Moss 30: di ann (Oat); Oat 36: bo cy ed (Rust); left: flo; aside: 0"

test "the plan fills two vats where the board's group would fill one" {
  play(() => {
    six = SixLabels()
    expect outline(six.plan()) == first_plan and six.plan().is_known_best
    suggested =
      six.mill.send(Server.board.vat(six.oat)).shares.filter(it => it.standing is :suggested)
    expect suggested.map(share => share.who?.label else "?") == ["ann", "bo", "cy"]

    expect six.ann.client.send(Server.plan.work_out([])) fails e and e.kind is :forbidden
    expect anonymous().send(Server.plan.work_out([])) fails e and e.kind is :signed_out
  })
}

test "shades can be left out, and that isn't saved" {
  play(() => {
    six = SixLabels()
    expect outline(six.plan([six.moss])) == "Oat 56: ann bo cy ed (Rust); left: di flo; aside: 0"
    neither = six.plan([six.moss, six.oat, "no such shade"])
    expect outline(neither) == "left: ann bo cy di ed flo; aside: 0"
    expect neither.shades.map(shade => copy shade.name) == ["Moss", "Oat", "Rust"]
    expect outline(six.plan()) == first_plan
  })
}

test "a retired shade isn't planned with, but is still a favorite to give up" {
  play(() => {
    six = SixLabels()
    six.mill.send(Server.shades.set_retired(six.oat, true))
    expect outline(six.plan()) == "Moss 30: di ann (Oat); left: bo cy ed flo; aside: 0"
    expect six.plan().shades.map(shade => copy shade.name) == ["Moss", "Rust"]
  })
}

test "a request is set aside until it answers, however late that is" {
  play(() => {
    six = SixLabels()
    batch = invite_to(six.mill, six.oat, [six.ann, six.bo, six.cy])
    wait(each(0s, 24h * 8))
    expect outline(six.plan()) == "left: di ed flo; aside: 3"
    six.ann.decline(batch)
    expect outline(six.plan()) == "Moss 30: di ann (Oat); left: ed flo; aside: 2"
  })
}

test "a request that declines one batch is still set aside for another" {
  play(() => {
    six = SixLabels()
    oat = invite_to(six.mill, six.oat, [six.ann, six.bo])
    _ = invite_to(six.mill, six.moss, [six.ann, six.di])
    six.ann.decline(oat)
    expect outline(six.plan()) == "left: cy ed flo; aside: 3"
  })
}

test "a request that has dropped a batch's shade has nothing to answer" {
  play(() => {
    six = SixLabels()
    _ = invite_to(six.mill, six.oat, [six.ann, six.bo, six.cy])
    edit_request(six.ann.client, six.ann.request, it => {
      (it.favorite, it.alternatives) = (copy six.moss, [])
    })

    expect outline(six.plan()) == "Moss 30: ann di; left: ed flo; aside: 2"
  })
}

test "committed kilos are out of the plan, and a batch that has ended holds nobody else" {
  play(() => {
    six = SixLabels()
    batch = invite_to(six.mill, six.oat, [six.ann, six.bo, six.cy])
    for label in [six.bo, six.cy] { label.commit(batch) }
    expect outline(six.plan()) == "left: di ed flo; aside: 1"

    tally = tally_of(six.mill, batch)
    (ending, after) = each(
      (Server.planning.confirm(tally), "Moss 30: di ann (Oat); left: ed flo; aside: 0"),
      (Server.planning.call_off(tally), first_plan),
    )
    six.mill.send(ending)
    expect outline(six.plan()) == after and six.plan().shades.size == 3
  })
}

test "a disabled label's request is neither planned with nor waited for" {
  play(() => {
    six = SixLabels()
    _ = invite_to(six.mill, six.oat, [six.bo, six.cy])
    for name in ["bo", "di"] { disable_label(six.mill, name) }
    expect outline(six.plan()) == "left: ann ed flo; aside: 1"
    for name in ["bo", "di"] { six.mill.send(Server.people.enable(id_of(six.mill, name))) }
    expect outline(six.plan()) == "Moss 30: di ann (Oat); left: ed flo; aside: 2"
  })
}

test "vats are in order of name, whatever its capitals or accents" {
  play(() => {
    six = SixLabels()
    for name in ["Zinc", "nut", "Écru"] { _ = posted(six.flo.client, 5, listed(six.mill, name, 5)) }
    expect six.plan().vats.map(vat => copy vat.shade.name) == ["Écru", "Moss", "nut", "Oat", "Zinc"]
  })
}

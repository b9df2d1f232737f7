import server/scenarios { wait }
import ./main { play }
import ./season { Season }
import ./batches
import ./shades

with scenarios

test "a group has to accept the shade, and be able to fill its vat" {
  play(() => {
    season = Season()
    Season { mill, oat, ann, cy, di, .. } = season
    expect season.invite(oat, [ann, di]) fails e
      and e.message == "That group comes to 23 kg, and Oat needs 30 kg."
    expect season.invite(oat, [ann, ann]) fails e and e.message.contains("comes to 18 kg")
    expect season.invite(oat, [ann, cy]) fails e and e.message.contains("doesn't accept this shade")
    expect mill.send(Server.planning.invite(oat, ["gone"], 7, "")) fails e
      and e.message.contains("has been removed")
    expect mill.send(Server.batches.list()).is_empty()
  })
}

test "a shade has one open invitation, and can't be retired meanwhile" {
  play(() => {
    season = Season()
    Season { mill, oat, ink, ann, bo, cy, .. } = season
    _ = season.invite(oat, [ann, bo])
    expect season.invite(oat, [ann, bo]) fails e
      and e.message == "Oat already has an open invitation."
    expect mill.send(Server.shades.set_retired(oat, true)) fails e
      and e.message.contains("open invitation")

    mill.send(Server.shades.set_retired(ink, true))
    expect season.invite(ink, [cy]) fails e and e.message == "The mill no longer offers Ink."
  })
}

test "a label sees a batch only once it's invited, which only a planner can do" {
  play(() => {
    season = Season()
    Season { mill, oat, ann, bo, di, .. } = season
    batch = season.invite(oat, [ann, bo])
    inviting_di = Server.planning.invite_more(batch, [di.request])
    expect di.client.send(inviting_di) fails e and e.kind is :forbidden
    expect di.client.send(Server.batches.one(batch)) fails e and e.kind is :not_found
    expect di.client.send(Server.batches.list()).is_empty()

    mill.send(inviting_di)
    expect di.client.send(Server.batches.one(batch)).places.map(it => it.who?.label else "?")
      == ["?", "?", "di"]
    expect di.client.send(Server.batches.list()).size == 1

    wait(24h * 7)
    expect mill.send(inviting_di) fails e and e.message.contains("has run out")
  })
}

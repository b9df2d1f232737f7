import server/scenarios { Checkpoint, checkpoint, wait }
import ./main { play }
import ./people { invited }
import ./planning
import ./requests { posted }
import ./season { Label, Season }

with scenarios

fn mail_to(name: Str, since: Checkpoint) -> List<Text> {
  wait(30s)
  since.outgoing_calls("MAIL {name}@example.com").map(call => copy call.body)
}

test "a label is told of an invitation once, however many of its requests are in it" {
  play(() => {
    (season, since) = (Season(), checkpoint())
    Season { mill, oat, ann, bo, .. } = season
    batch = season.invite(oat, [ann, Label { ..ann, request: posted(ann.client, 12, oat) }])
    mill.send(Server.planning.invite_more(batch, [ann.request, bo.request]))
    [email] = mail_to("ann", since) else panic("she gets one email")
    expect email.contains("You're invited to Oat, lot 1")
      and email.contains("https://app.example/batches/{batch}")
    expect mail_to("bo", since).size == 1 and mail_to("di", since).is_empty()
  })
}

test "those who committed are told how the batch ended" {
  play(() => {
    season = Season()
    tally = season.tally(season.fill_oat())
    wait(30s)
    since = checkpoint()
    (ending, words) = each(
      (Server.planning.confirm(tally), "has confirmed Oat"),
      (Server.planning.call_off(tally), "has called off Oat"),
    )
    season.mill.send(ending)
    expect mail_to("bo", since).count(email => email.contains(words)) == 1
    expect mail_to("di", since).is_empty()
  })
}

test "a label that has been disabled gets no email" {
  play(() => {
    (season, (client, id)) = (Season(), invited("ed"))
    ed = Label { request: posted(client, 20, season.rust), client }
    batch = season.invite(season.rust, [ed])
    ed.commit(batch)
    wait(30s)
    season.mill.send(Server.people.set_disabled(id, true))
    since = checkpoint()
    season.confirm(batch)
    expect mail_to("ed", since).is_empty()
  })
}

import server/scenarios { Checkpoint, checkpoint, set_peer, wait }
import ./main { play }
import ./planning
import ./helpers/accounts { disable_label }
import ./helpers/labels { Label, posted }
import ./helpers/season { Season }

with scenarios

fn mail_to(name: Str, since: Checkpoint) -> List<Text> {
  wait(30s)
  since.outgoing_calls("MAIL {name}@example.com").map(call => copy call.body)
}

test "a label is told of an invitation once, however many of its requests are in it" {
  play(() => {
    (season, since) = (Season(), checkpoint())
    Season { mill, oat, ann, bo, .. } = season
    batch = season.invite(oat, [ann, Label { ..ann, request: posted(ann.client, 12, oat) }])
    mill.send(Server.planning.invite_more(batch, [ann.request, bo.request]))
    [email] = mail_to("ann", since) else panic("she gets one email")
    expect email.contains("You're invited to Oat, lot 1")
      and email.contains("https://app.example/batches/{batch}")
    expect mail_to("bo", since).size == 1 and mail_to("di", since).is_empty()
  })
}

test "those who committed are told how the batch ended" {
  play(() => {
    season = Season()
    tally = season.tally(season.fill_oat())
    wait(30s)
    since = checkpoint()
    (ending, words) = each(
      (Server.planning.confirm(tally), "has confirmed Oat"),
      (Server.planning.call_off(tally), "has called off Oat"),
    )
    season.mill.send(ending)
    expect mail_to("bo", since).count(email => email.contains(words)) == 1
    expect mail_to("di", since).is_empty()
  })
}

test "a label that has been disabled gets no email" {
  play(() => {
    season = Season()
    ed = Label("ed", "Socks", 20, season.rust, [])
    batch = season.invite(season.rust, [ed])
    ed.commit(batch)
    wait(30s)

    // The email is still queued when the label is disabled.
    set_peer("smtp", :down)
    season.confirm(batch)
    is_disabled = each(false, true)
    if is_disabled { disable_label(season.mill, "ed") }
    since = checkpoint()
    set_peer("smtp", :ok)
    expect mail_to("ed", since).is_empty() == is_disabled
  })
}

test "nobody is emailed when a label is disabled and its kilos are freed" {
  play(() => {
    season = Season()
    _ = season.fill_oat()
    wait(30s)
    since = checkpoint()
    disable_label(season.mill, "bo")
    wait(30s)
    expect since.outgoing_calls("MAIL").is_empty()
  })
}

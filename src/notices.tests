import server/scenarios { checkpoint, set_peer, wait }
import ./main { play }
import ./planning
import ./helpers/accounts { disable_label }
import ./helpers/emails { emails_since }
import ./helpers/labels { Label, posted }
import ./helpers/mill { confirm_batch, invite_to, tally_of }
import ./helpers/season { Season }

with scenarios

test "a label is told of an invitation once, however many of its requests are in it" {
  play(() => {
    (season, since) = (Season(), checkpoint())
    Season { mill, oat, ann, bo, .. } = season
    batch = invite_to(mill, oat, [ann, Label { ..ann, request: posted(ann.client, 12, oat) }])
    mill.send(Server.planning.invite_more(batch, [ann.request, bo.request]))
    [email] = emails_since(since, to: "ann") else panic("she gets one email")
    expect email.contains("You're invited to Oat, lot 1")
      and email.contains("https://app.example/batches/{batch}")
    expect emails_since(since, to: "bo").size == 1 and emails_since(since, to: "di").is_empty()
  })
}

test "those who committed are told how the batch ended" {
  play(() => {
    season = Season()
    tally = tally_of(season.mill, season.fill_oat())
    wait(30s)
    since = checkpoint()
    (ending, words) = each(
      (Server.planning.confirm(tally), "has confirmed Oat"),
      (Server.planning.call_off(tally), "has called off Oat"),
    )
    season.mill.send(ending)
    expect emails_since(since, to: "bo").count(email => email.contains(words)) == 1
    expect emails_since(since, to: "di").is_empty()
  })
}

test "a label that has been disabled gets no email" {
  play(() => {
    season = Season()
    ed = Label("ed", "Socks", 20, season.rust, [])
    batch = invite_to(season.mill, season.rust, [ed])
    ed.commit(batch)
    wait(30s)

    // The email is still queued when the label is disabled.
    set_peer("smtp", :down)
    confirm_batch(season.mill, batch)
    is_disabled = each(false, true)
    if is_disabled { disable_label(season.mill, "ed") }
    since = checkpoint()
    set_peer("smtp", :ok)
    expect emails_since(since, to: "ed").is_empty() == is_disabled
  })
}

test "nobody is emailed when a label is disabled and its kilos are freed" {
  play(() => {
    season = Season()
    _ = season.fill_oat()
    wait(30s)
    since = checkpoint()
    disable_label(season.mill, "bo")
    expect emails_since(since).is_empty()
  })
}

import calls { Edit }
import tasks
import test_tabs { css }
import server/backend { fake_user }
import server/private_rows { Private }
import server/scenarios { becomes_true }
import ./main { play }
import ./people
import ./planning
import ./shades
import ./helpers/accounts { disable_label, invited, joined, signed_in }
import ./helpers/labels { posted }
import ./helpers/mill { confirm_batch, invite_to }
import ./helpers/season { Season }

with scenarios

test "the board shows how near each shade is to a batch, nearest first" with test_tabs {
  play(() => {
    tab = Season().ann.client.open_tab("/")
    expect tab.texts(css(".vat-card h3")) == ["Ink", "Oat", "Moss", "Rust"]
    expect tab.texts(css(".vat-card .weight"))
      == ["48 of 25 kg", "35 of 30 kg", "17 of 40 kg", "0 of 20 kg"]
    expect tab.texts(css(".vat-card .status"))
      == ["Fills on favorites", "Fills with 1 compromise", "23 kg short", "No open requests"]
    expect tab.texts(css(".vat-card .makeup")) == [
      "25 kg favorite, 23 kg would accept",
      "18 kg favorite, 17 kg would accept",
      "17 kg favorite, 0 kg would accept",
    ]
    expect tab.texts(css(".vat-card .badge")) == ["Your 18 kg", "Your 18 kg"]
    expect tab.texts(css("#short h3")) == ["Moss", "Rust"]
  })
}

test "requests that are large enough get a layer each, under a line at the minimum" with test_tabs {
  play(() => {
    tab = Season().mill.open_tab("/")
    expect tab.count(css("#full .vat .layer")) == 6
      and tab.count(css("#full .vat .layer.compromise")) == 4

    // Moss's vat has room for 50 kg, and its minimum is 40. Bo wants 12 and Di 5.
    expect tab.attribute(css("#short li:first-child .line"), "style")?.contains("80%") == true
    expect tab.attribute(css("#short .vat .layer:nth-child(1)"), "style")?.contains("24%") == true
    expect tab.attribute(css("#short .vat .layer:nth-child(2)"), "style")?.contains("10%") == true
  })
}

test "an open board follows new requests, and drops a retired shade" with test_tabs {
  play(() => {
    Season { mill, ann, cy, moss, ink, .. } = Season()
    tab = ann.client.open_tab("/")
    _ = posted(cy.client, 23, moss)
    mill.send(Server.shades.set_retired(ink, true))
    expect becomes_true(15s, () => tab.texts(css("#full h3")) == ["Moss", "Oat"])
  })
}

test "an empty board says what has to happen first" with test_tabs {
  play(() => {
    expect signed_in("admin").open_tab("/").is_visible("List your first shade")
    expect joined("ann").open_tab("/").is_visible("The mill hasn't listed any shades yet.")
  })
}

test "the planner is told whose each share is, and a label only its own" {
  play(() => {
    Season { mill, bo, oat, .. } = Season()
    expect mill.send(Server.board.vat(oat)).shares.map(share => share.who?.label else "?")
      == ["ann", "bo", "di"]
    expect bo.client.send(Server.board.vat(oat)).shares.map(share => share.who?.label else "?")
      == ["?", "bo", "?"]
  })
}

test "committed kilos count toward one shade, and leave the board once confirmed" with test_tabs {
  play(() => {
    season = Season()
    batch = season.fill_oat()
    tab = season.cy.client.open_tab("/")
    expect tab.texts(css(".vat-card h3")) == ["Oat", "Ink", "Moss", "Rust"]
    expect tab.texts(css(".weight strong")) == ["35", "30", "5", "0"]
    expect tab.texts(css("#gathering .status")) == ["Gathering, 30 kg committed"]

    // Di's kilos stop counting toward Oat only while that invitation lasts.
    season.di.decline(batch)
    tab.reload()
    expect tab.texts(css(".weight strong")) == ["30", "30", "5", "0"]
    confirm_batch(season.mill, batch)
    tab.reload()
    expect tab.texts(css(".vat-card h3")) == ["Ink", "Oat", "Moss", "Rust"]
    expect tab.texts(css(".weight strong")) == ["30", "5", "5", "0"]
  })
}

test "a label sees who would have to compromise, but no names" with test_tabs {
  play(() => {
    Season { ann, oat, .. } = Season()
    tab = ann.client.open_tab("/vats/{oat}")
    expect tab.texts(css(".who strong")) == ["You", "Another label", "Another label"]
    expect tab.texts(css(".shares .number")) == ["18 kg", "12 kg", "5 kg"]
    expect tab.has_text(css(".shares li:nth-child(2)"), "Has to compromise")
    expect not tab.is_visible("Send invitations")
  })
}

test "a shade's screen says what it would take to fill its vat" with test_tabs {
  play(() => {
    Season { mill, oat, ink, moss, rust, cy, .. } = Season()
    for (shade, words) in [
      (ink, "The labels whose favorite this is can fill a vat, so nobody has to compromise."),
      (oat, "This fills a vat if one request settles for it over its favorite."),
      (moss, "Even with everyone who would accept it, this needs another 23 kg."),
      (rust, "Nobody is asking for this shade."),
    ] {
      expect cy.client.open_tab("/vats/{shade}").is_visible(words)
    }

    _ = mill.send(Server.shades.set_minimum(oat, Edit.of(30, 35)))
    tab = cy.client.open_tab("/vats/{oat}")
    expect tab.is_visible("This fills a vat if 2 requests settle for it over their favorites.")
    expect tab.is_visible("Fills with 2 compromises")
    expect tab.texts(css(".shares li .number")) == ["18 kg", "12 kg", "5 kg"]
    expect tab.texts(css(".shares li .standing")) == ["", "Has to compromise", "Has to compromise"]
  })
}

test "a shade shows who has answered, and links to the batch for those invited" with test_tabs {
  play(() => {
    Season { mill, oat, ann, bo, di, .. } = Season()
    ann.commit(invite_to(mill, oat, [ann, bo]))
    tab = di.client.open_tab("/vats/{oat}")
    expect tab.texts(css(".standing .badge")) == ["Committed", "Invited"]
    expect not tab.is_visible("See the invitation")
    expect bo.client.open_tab("/vats/{oat}").is_visible("See the invitation")
  })
}

test "a disabled label's kilos fill no vat, until it's enabled again" {
  play(() => {
    (Season { mill, oat, ink, moss, .. }, (ed, ed_id)) = (Season(), invited("ed"))
    request = posted(ed, 50, ink, [oat, moss])
    disable_label(mill, "ed")
    expect mill.send(Server.board.vat(moss)).outlook == :short(23)
    suggested = mill.send(Server.board.vat(oat)).shares.filter(it => it.standing is :suggested)
    expect suggested.map(share => share.who?.label else "?") == ["ann", "bo"]
    expect mill.send(Server.planning.invite(moss, [request], 7, "")) fails e
      and e.message == "One of those labels has been disabled."

    mill.send(Server.people.enable(ed_id))
    expect mill.send(Server.board.vat(moss)).outlook == :fills(1)
  })
}

test "a vat that a flood of requests would fill is worked out without holding up the server" {
  var db = State {}
  db.shades.put("oat", rows.Shade { name: "Oat", color: "#aabbcc", minimum: 30 })
  for i in 0..30_000 {
    db.requests.put(i.zero_pad(32), Request {
      label_id: "ann",
      purpose: Private<rows.Purpose>("ann", "Scarves"),
      kilos: 1,
      favorite: "oat",
      alternatives: [],
    })
  }

  shown =
    tasks.isolated(limits: tasks.Limits { cpu: :total(1s) }, () => vat(fake_user("bo"), db, "oat"))
  expect shown.shares.count(share => share.standing is :suggested) == 30_000
}

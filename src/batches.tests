import calls
import test_tabs { css }
import server/scenarios { becomes_true, wait }
import ./main { play }
import ./helpers/accounts { set_profile }
import ./helpers/labels { edit_request }
import ./helpers/mill { confirm_batch, invite_to, kilos_in }
import ./helpers/season { Season }

with scenarios

test "a label finds its invitation, commits, withdraws and changes its mind" with test_tabs {
  play(() => {
    Season { mill, oat, ann, bo, di, .. } = Season()
    ann.commit(invite_to(mill, oat, [ann, bo, di]))
    tab = bo.client.open_tab("/batches")
    expect tab.texts(css("tbody td"))[..6]
      == ["Oat", "1", "Gathering commitments", "None", "18 kg", "30 kg"]
    tab.click("Oat, lot 1")
    expect tab.is_visible("£120 a kilo") and tab.has_text(css("aside"), "Answers close Mar 8, 2027")
    expect tab.is_visible("18 of 30 kg") and tab.is_visible("17 kg yet to answer")
    expect tab.texts(css(".who strong")) == ["Another label", "You", "Another label"]
    expect tab.texts(css(".shares .number")) == ["18 kg", "12 kg", "5 kg"]
    expect tab.texts(css(".preference")) == ["Favorite shade", "Prefers Moss", "Prefers Moss"]
    expect tab.count(css(".layer.solid")) == 1 and tab.count(css(".layer.awaited")) == 2

    tab.click("Commit 12 kg")
    expect tab.is_visible("30 of 30 kg") and tab.is_visible("Ready to confirm")
    tab.click("Withdraw")
    tab.click("Take them back")
    expect tab.texts(css(".standing")) == ["Committed", "No answer yet", "Declined"]
    expect tab.is_visible("18 of 30 kg") and tab.is_visible("5 kg yet to answer")
    tab.click("Commit 12 kg")
    expect tab.is_visible("30 of 30 kg")
  })
}

test "partners meet when the batch is confirmed, and nobody else does" with test_tabs {
  play(() => {
    season = Season()
    Season { mill, ann, bo, di, .. } = season
    _ = set_profile(ann.client, "Arran", contact: "arran.example")
    batch = season.fill_oat()
    (partner, bystander) =
      (bo.client.open_tab("/batches/{batch}"), di.client.open_tab("/batches/{batch}"))
    expect not partner.screen().contains("rran")

    confirm_batch(mill, batch)
    wait(15s)
    expect partner.texts(css(".who strong")) == ["Arran", "You"]
      and partner.is_visible("arran.example")
    expect not partner.is_visible("Withdraw")
    expect bystander.texts(css(".who strong")) == ["Another label", "Another label"]
    expect bystander.is_visible("This batch went ahead without your kilos.")
    expect partner.is_visible("add your contact details")
    partner.visit("/batches")
    expect partner.texts(css("tbody td"))[2..5] == ["Confirmed", "12 kg", "30 kg"]
  })
}

test "a commitment that's overtaken by one from another device is refused in words" with test_tabs {
  play(() => {
    Season { mill, oat, ink, ann, bo, cy, .. } = Season()
    (first, second) = (invite_to(mill, oat, [ann, bo]), invite_to(mill, ink, [ann, cy]))
    tab = ann.client.open_tab("/batches/{first}")
    tab.set_network(:late_request(2s))
    tab.click("Commit 18 kg")
    ann.commit(second)
    expect becomes_true(
      10s,
      () => tab.is_visible("Those kilos are already committed to another batch."),
    )
    expect kilos_in(mill, first) == 0
  })
}

test "a planner can confirm once the vat is full" with test_tabs {
  play(() => {
    Season { mill, oat, ann, bo, .. } = Season()
    batch = invite_to(mill, oat, [ann, bo])
    ann.commit(batch)
    expect not ann.client.open_tab("/batches/{batch}").is_visible("Confirm batch")
    tab = mill.open_tab("/batches/{batch}")
    expect tab.is_disabled("Confirm batch") and tab.texts(css(".who strong")) == ["ann", "bo"]

    bo.commit(batch)
    tab.reload()
    tab.click("Confirm batch")
    expect tab.is_visible("Dye 30 kg of Oat?")
    tab.click("Confirm")
    expect tab.is_visible("Confirmed Mar 1, 2027") and not tab.is_visible("Call off")
  })
}

test "a planner gives an overdue batch longer, and then calls it off" with test_tabs {
  play(() => {
    season = Season()
    batch = invite_to(season.mill, season.oat, [season.ann, season.bo])
    wait(24h * 8)
    expect not season.ann.client.open_tab("/batches/{batch}").is_visible("Commit 18 kg")
    tab = season.mill.open_tab("/batches/{batch}")
    expect tab.is_visible("Out of time")
    tab.click("Give another week")
    expect tab.has_text(css("aside"), "Answers close Mar 16, 2027")
    tab.click("Call off")
    tab.click("Call it off")
    expect tab.is_visible("Called off")
  })
}

test "a batch that's out of time can be declined or left, and still holds its shade"
    with test_tabs {
  play(() => {
    season = Season()
    Season { mill, oat, ann, di, .. } = season
    batch = season.fill_oat()
    wait(24h * 8)
    tab = di.client.open_tab("/batches/{batch}")
    expect tab.is_visible("It's too late to commit, unless the mill gives this batch longer.")
    expect tab.texts(css("main .card button")) == ["Decline"]
    tab.click("Decline")
    expect tab.texts(css(".standing")) == ["Committed", "Committed", "Declined"]
    expect tab.count(css("main .card button")) == 0

    anns = ann.client.open_tab("/batches/{batch}")
    anns.click("Withdraw")
    anns.click("Take them back")
    expect anns.is_visible("12 of 30 kg") and anns.is_visible("Out of time")
    expect invite_to(mill, oat, [ann, season.bo]) fails e
      and e.message == "Oat already has an open invitation."
  })
}

test "the board reminds each person of just what's waiting for them" with test_tabs {
  play(() => {
    season = Season()
    Season { mill, ink, bo, cy, di, .. } = season
    (_, _) = (season.fill_oat(), invite_to(mill, ink, [cy, di]))
    expect bo.client.open_tab("/").count(css(".reminder")) == 0
    expect di.client.open_tab("/").texts(css("nav .badge")) == ["2"]
    expect mill.send(Server.batches.to_do()).size == 1
    tab = cy.client.open_tab("/")
    tab.click("Open lot 2")
    tab.click("Decline")
    expect tab.count(css("nav .badge")) == 0
  })
}

test "a batch that has run out of time waits for the planner, and not its labels" with test_tabs {
  play(() => {
    season = Season()
    (_, _) = (season.fill_oat(), invite_to(season.mill, season.ink, [season.cy]))
    wait(24h * 8)
    expect season.cy.client.send(Server.batches.to_do()).is_empty()
    expect season.mill.open_tab("/").texts(css(".reminder p"))
      == ["Lot 2 has run out of time, 25 kg short.", "Lot 1 is full, and ready to confirm."]
  })
}

test "a batch says which of its invited requests can no longer join" with test_tabs {
  play(() => {
    Season { mill, oat, ink, ann, bo, cy, di, .. } = Season()
    batch = invite_to(mill, oat, [ann, bo, di])
    ann.commit(invite_to(mill, ink, [ann, cy]))
    edit_request(bo.client, bo.request, it => { it.alternatives = [] })
    tab = mill.open_tab("/batches/{batch}")
    expect tab.texts(css(".standing")) == ["No answer yet", "In another batch", "Dropped the shade"]
    expect tab.is_visible("0 of 30 kg") and tab.is_visible("5 kg yet to answer")
  })
}

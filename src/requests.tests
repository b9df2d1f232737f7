import json
import tasks
import test_tabs { css }
import server/scenarios { anonymous, wait }
import ./account
import ./batches
import ./main { play }
import ./people
import ./shades
import ./helpers/accounts { invited, joined, signed_in }
import ./helpers/labels { edit_request, Label, posted }
import ./helpers/mill { invite_to, listed }
import ./helpers/season { Season }

with scenarios

test "a shade that's named twice is kept once" {
  play(() => {
    (mill, ann) = (signed_in("admin"), joined("ann"))
    (oat, ink) = (listed(mill, "Oat"), listed(mill, "Ink"))
    id = posted(ann, 12, oat, [ink, oat, ink])
    expect ann.send(Server.requests.one(id)).details.alternatives == [ink]
  })
}

test "the server counts a request's other shades without its favorite" {
  play(() => {
    (mill, ann) = (signed_in("admin"), joined("ann"))
    ids = List.filled_by(32, at => listed(mill, "Shade {at}"))
    id = posted(ann, 12, ids[0], ids[..31])
    expect ann.send(Server.requests.one(id)).details.alternatives == ids[1..31]
    expect posted(ann, 12, ids[0], ids[1..]) fails e
      and e.message == "Choose up to 30 other shades."
    expect edit_request(ann, id, details => { details.alternatives = ids }) fails e
      and e.message == "Choose up to 30 other shades."
  })
}

test "too many other shades are refused in the saved type's own words" {
  ids = List.filled_by(31, at => Text("shade {at}"))
  expect json.decode<Alternatives>(json.encode(ids)) fails e
    and "{e.reason}" == rows.too_many_alternatives
}

test "a retired shade can be kept in a request, but not added to one" {
  play(() => {
    (mill, ann) = (signed_in("admin"), joined("ann"))
    (oat, ink) = (listed(mill, "Oat"), listed(mill, "Ink"))
    (has_ink, lacks_ink) = (posted(ann, 12, oat, [ink]), posted(ann, 5, oat))
    expect mill.send(Server.shades.remove(ink)) fails e and e.message.contains("Retire it instead")
    mill.send(Server.shades.set_retired(ink, true))

    edit_request(ann, has_ink, details => { details.kilos = 14 })
    expect edit_request(ann, lacks_ink, details => { details.alternatives = [ink] }) fails e
      and e.message == "The mill no longer offers Ink."
    expect posted(ann, 5, ink) fails e and e.message == "The mill no longer offers Ink."
    expect posted(ann, 5, "mauve") fails e and e.message.contains("no longer lists")
  })
}

test "only its label opens or edits a request, though the mill can take it down" {
  play(() => {
    (mill, ann, bo) = (signed_in("admin"), joined("ann"), joined("bo"))
    oat = listed(mill, "Oat")
    request = ann.send(Server.requests.one(posted(ann, 12, oat)))
    editing = Server.requests.update(request.id, Edit.of(request.details, request.details))

    expect anonymous().send(Server.requests.mine()) fails e and e.kind is :signed_out
    expect bo.send(Server.requests.mine()).is_empty()
    expect bo.send(Server.requests.one(request.id)) fails e and e.kind is :not_found
    expect bo.send(editing) fails e and e.kind is :not_found
    expect bo.send(Server.requests.remove(Seen.of(request))) fails e and e.kind is :not_found
    expect mill.send(editing) fails e and e.kind is :not_found
    expect posted(mill, 5, oat) fails e and e.kind is :forbidden

    mill.send(Server.requests.remove(Seen.of(request)))
    expect ann.send(Server.requests.mine()).is_empty()
  })
}

test "a label can't flood the board, or join the mill's staff while it has requests" {
  play(() => {
    (mill, (ann, ann_id)) = (signed_in("admin"), invited("ann"))
    oat = listed(mill, "Oat")
    for _ in 0..25 { _ = posted(ann, 1, oat) }
    expect posted(ann, 1, oat) fails e and e.message.contains("already have 25 requests")
    expect mill.send(Server.people.set_role(ann_id, :planner)) fails e
      and e.message.contains("has requests")
  })
}

test "committed requests don't count toward the 25, and a withdrawal can pass it" {
  play(() => {
    mill = signed_in("admin")
    oat = listed(mill, "Oat", 30)
    ann = Label("ann", "Coats", 30, oat, [])
    too_many = "You already have 25 requests on the board. Remove one first."
    for _ in 0..24 { _ = posted(ann.client, 1, oat) }
    expect posted(ann.client, 1, oat) fails e and e.message == too_many

    batch = invite_to(mill, oat, [ann])
    ann.commit(batch)
    _ = posted(ann.client, 1, oat)
    ann.decline(batch)
    expect ann.client.send(Server.requests.mine()).count(it => it.batch_id is none) == 26
    expect posted(ann.client, 1, oat) fails e and e.message == too_many
  })
}

test "if a label posts as it's given a role at the mill, only one of them succeeds" {
  play(() => {
    (mill, (ann, ann_id)) = (signed_in("admin"), invited("ann"))
    details = Details { purpose: "Scarves", kilos: 5, favorite: listed(mill, "Oat") }
    both = [
      ann.with_slow_body(each(0s, 2s)).new_call(Server.requests.post(details)),
      mill.new_call(Server.people.set_role(ann_id, :planner)),
    ]
    first = each(0, 1)
    replies = simulate(only: [], () => tasks.map_index(2, i => both[(first + i) % 2].send()))
    expect replies.count(reply => reply.status() == 200) == 1
    expect replies.all(reply => reply.status() < 500)
    expect ann.send(Server.account.is_planner()) == ann.send(Server.requests.mine()).is_empty()
  })
}

// ## Through the page

test "a label posts a request, edits it and removes it" with test_tabs {
  play(() => {
    mill = signed_in("admin")
    for name in ["Oat", "Ink", "Moss"] { _ = listed(mill, name) }
    tab = joined("ann").open_tab("/requests")
    tab.click("Post a request")
    tab.type("What's it for?", "Scarves")
    tab.type("Kilos", "12")
    tab.click("Would accept Ink")
    tab.click("Post request")
    expect tab.is_visible("Choose your favorite shade.")
    tab.click("Favorite: Oat")
    tab.click("Post request")
    expect tab.texts(css("article h2")) == ["Scarves · 12 kg"]
    expect tab.texts(css("article .shade-tag")) == ["Oat", "Ink"]

    tab.click("Edit Scarves")
    tab.type("Kilos", "15")
    tab.click("Favorite: Ink")
    tab.click("Would accept Moss")
    tab.click("Save")
    expect tab.texts(css("article h2")) == ["Scarves · 15 kg"]
    expect tab.texts(css("article .shade-tag")) == ["Ink", "Moss"]

    tab.click("Remove Scarves")
    tab.click("Remove request")
    expect tab.is_visible("You haven't asked for any yarn yet.")
  })
}

test "a request is posted once, whatever the network does" with test_tabs {
  play(() => {
    (_, ann) = (listed(signed_in("admin"), "Oat"), joined("ann"))
    tab = ann.open_tab("/requests/new")
    tab.type("What's it for?", "Scarves")
    tab.type("Kilos", "12")
    tab.click("Favorite: Oat")
    tab.set_network(each(:lost_request(1), :lost_reply(1), :repeat(5s)))
    tab.click("Post request")
    wait(45s)
    expect ann.send(Server.requests.mine()).size == 1
  })
}

test "the form says which shades these kilos would fill, and counts them once" with test_tabs {
  play(() => {
    bo = Season().bo
    tab = bo.client.open_tab("/requests/{bo.request}/edit")
    expect tab.texts(css(".choice strong")) == ["Ink", "Moss", "Oat", "Rust"]
    expect tab.texts(css(".choice small")) == [
      "Can already fill a vat",
      "23 kg short, with yours",
      "Your kilos would fill it",
      "8 kg short, with yours",
    ]
    tab.type("Kilos", "6")
    expect tab.texts(css(".choice small"))[2] == "1 kg short, with yours"
    tab.type("Kilos", "7")
    expect tab.texts(css(".choice small"))[2] == "Your kilos would fill it"
    expect bo.client.open_tab("/requests/new").texts(css(".choice small"))[1] == "23 kg short"
  })
}

test "a request shows how its shades are doing, until it's committed" with test_tabs {
  play(() => {
    season = Season()
    tab = season.bo.client.open_tab("/requests")
    expect tab.texts(css("article .status")) == ["23 kg short", "Fills with 1 compromise"]
    _ = season.fill_oat()
    tab.reload()
    expect tab.texts(css("article .shade-tag")) == ["Oat"]
    expect tab.has_text(css("article"), "Committed to lot 1") and not tab.is_visible("Edit Hats")
  })
}

test "a planner lists the uncommitted requests, and takes one down" with test_tabs {
  play(() => {
    season = Season()
    batch = season.fill_oat()
    expect season.di.client.send(Server.requests.uncommitted()) fails e and e.kind is :forbidden
    tab = season.mill.open_tab("/all-requests")
    expect tab.is_visible("30 kg is wanted and not yet committed.")
    expect tab.texts(css("tbody td"))[..4] == ["cy", "Cardigans", "25", "Ink"]
    expect tab.texts(css("tbody .shade-tag")) == ["Ink", "Moss", "Oat", "Ink"]

    tab.click("Remove Gloves")
    tab.click("Remove request")
    expect tab.is_visible("25 kg is wanted and not yet committed.")
    expect season.mill.send(Server.batches.one(batch)).places.size == 2
  })
}

test "a request can still be posted once the mill has dropped a shade that it ticked"
    with test_tabs {
  play(() => {
    (mill, ann) = (signed_in("admin"), joined("ann"))
    (oat, rust) = (listed(mill, "Oat"), listed(mill, "Rust"))
    tab = ann.open_tab("/requests/new")
    tab.type("What's it for?", "Socks")
    tab.type("Kilos", "12")
    tab.click("Favorite: Oat")
    tab.click("Would accept Rust")
    mill.send(each(Server.shades.set_retired(rust, true), Server.shades.remove(rust)))
    wait(5s)
    tab.click("Post request")
    expect ann.send(Server.requests.mine()).map(request => copy request.details)
      == [Details { purpose: "Socks", kilos: 12, favorite: oat }]
  })
}

test "the form shows a retired shade only to a request that has it, and limits the purpose"
    with test_tabs {
  play(() => {
    Season { mill, ink, ann, bo, .. } = Season()
    mill.send(Server.shades.set_retired(ink, true))
    anns = ann.client.open_tab("/requests/{ann.request}/edit")
    expect anns.texts(css(".choice strong")) == ["Ink", "Moss", "Oat", "Rust"]
    expect anns.is_checked("Would accept Ink")
    expect anns.texts(css(".choice small"))[0] == "No longer offered"

    bos = bo.client.open_tab("/requests/{bo.request}/edit")
    expect bos.texts(css(".choice strong")) == ["Moss", "Oat", "Rust"]
    bos.type("What's it for?", "w".repeat(81))
    bos.click("Save")
    expect bos.is_visible("Say what it's for, in up to 80 characters.")
    expect bo.client.send(Server.requests.one(bo.request)).details.purpose == "Hats"
  })
}

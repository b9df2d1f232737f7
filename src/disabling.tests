// What disabling a label does to its batches.
import system { FakeDisk, FakeEnv }
import tasks
import test_tabs { BrowserTab, css }
import server/private_rows { Private }
import server/saved_state
import server/scenarios { TestClient, becomes_true, main_host, start, wait }
import server/store
import ./answers
import ./batches
import ./board
import ./main { play }
import ./people
import ./planning
import ./rows { Batch, Invitation, Profile, Purpose, Request, Shade }
import ./state { store_options }
import ./helpers/accounts { departure_of, disable_label, id_of, invited, person_named, signed_in }
import ./helpers/labels { edit_request, Label, posted }
import ./helpers/mill { confirm_batch, invite_to, kilos_in, listed, tally_of }

with scenarios

// Oat needs 30 kg. Ann (18 kg), Bo (12 kg) and Cy (12 kg) want only Oat, and are invited to lot 1
// for a week. Ann and Bo have committed.
data FirstLot { mill: TestClient, lot: Text, ann: Label, bo: Label, cy: Label }

fn FirstLot.new() -> FirstLot {
  mill = signed_in("admin")
  oat = listed(mill, "Oat", 30)
  ann = Label("ann", "Scarves", 18, oat, [])
  bo = Label("bo", "Hats", 12, oat, [])
  cy = Label("cy", "Gloves", 12, oat, [])
  lot = invite_to(mill, oat, [ann, bo, cy])
  ann.commit(lot)
  bo.commit(lot)
  FirstLot { mill, lot, ann, bo, cy }
}

fn FirstLot.open(self, client: TestClient) -> BrowserTab { client.open_tab("/batches/{@lot}") }

const twelve_short = "Only 18 kg is committed, and Oat needs 30 kg."

test "a disabled label's kilos leave the batch, which is short until another label commits" {
  play(() => {
    first = FirstLot()
    disable_label(first.mill, "bo")
    expect kilos_in(first.mill, first.lot) == 18
    expect confirm_batch(first.mill, first.lot) fails e and e.message == twelve_short

    first.cy.commit(first.lot)
    confirm_batch(first.mill, first.lot)
    expect kilos_in(first.mill, first.lot) == 30
      and first.ann.partners_shown(first.lot) == ["ann", "cy"]
  })
}

test "disabling a label that committed far too much lets the batch go ahead without it" {
  play(() => {
    first = FirstLot()
    edit_request(first.cy.client, first.cy.request, it => { it.kilos = 5_000 })
    first.cy.commit(first.lot)
    expect kilos_in(first.mill, first.lot) == 5_030

    disable_label(first.mill, "cy")
    expect kilos_in(first.mill, first.lot) == 30
    confirm_batch(first.mill, first.lot)
    expect first.ann.partners_shown(first.lot) == ["ann", "bo"]
  })
}

test "a batch stops waiting for a disabled label, and tells only the mill why" with test_tabs {
  play(() => {
    first = FirstLot()
    disable_label(first.mill, "bo")
    (office, anns) = (first.open(first.mill), first.open(first.ann.client))
    expect office.texts(css(".who strong")) == ["ann", "cy", "bo"]
    expect office.texts(css(".standing")) == ["Committed", "No answer yet", "Label disabled"]
    expect anns.texts(css(".who strong")) == ["You", "Another label", "Another label"]
    expect anns.texts(css(".standing")) == ["Committed", "No answer yet", "Declined"]
    for tab in [office, anns] {
      expect tab.is_visible("18 of 30 kg") and tab.is_visible("12 kg yet to answer")
      expect tab.count(css(".layer.awaited")) == 1
    }

    // Cy never answered.
    disable_label(first.mill, "cy")
    office.reload()
    expect office.texts(css(".standing")) == ["Committed", "Label disabled", "Label disabled"]
    expect not office.screen().contains("yet to answer")
  })
}

test "enabling a label commits nothing, and it can commit again" with test_tabs {
  play(() => {
    first = FirstLot()
    disable_label(first.mill, "bo")
    first.mill.send(Server.people.enable(id_of(first.mill, "bo")))
    tab = first.open(signed_in("bo"))
    expect tab.is_visible("18 of 30 kg") and tab.is_visible("24 kg yet to answer")
    expect first.mill.send(Server.board.vats())[0].kilos == 42
    tab.click("Commit 12 kg")
    expect kilos_in(first.mill, first.lot) == 30
  })
}

test "a planner who is about to confirm is refused once a label has been disabled" with test_tabs {
  play(() => {
    (first, (planner, _)) = (FirstLot(), invited("pat", :planner))
    tab = first.open(planner)
    tab.click("Confirm batch")
    expect tab.is_visible("Dye 30 kg of Oat?")

    // The screen may or may not have heard by the time that the planner answers.
    has_heard = each(false, true)
    disable_label(first.mill, "bo")
    if has_heard { wait(15s) }
    tab.click("Confirm")
    expect tab.screen().contains(if has_heard { "has changed" } else { twelve_short })
    expect becomes_true(15s, () => tab.is_visible("18 of 30 kg"))
    expect tab.is_visible("Gathering commitments") and tab.is_disabled("Confirm batch")
  })
}

test "if a label is disabled as its batch is confirmed, only one of them succeeds" {
  play(() => {
    (first, (planner, _)) = (FirstLot(), invited("pat", :planner))
    both = [
      planner.new_call(Server.planning.confirm(tally_of(first.mill, first.lot))),
      first.mill.new_call(Server.people.disable(departure_of(first.mill, "bo"))),
    ]
    leader = each(0, 1)
    replies = simulate(only: [], () => tasks.map_index(2, i => both[(leader + i) % 2].send()))
    expect replies.count(reply => reply.status() == 200) == 1
    summary = first.mill.send(Server.batches.one(first.lot)).summary
    expect (summary.stage, summary.kilos) is (:confirmed, 30) | (:gathering, 18)
  })
}

// ## Asking the mill first

const no_way_back = "Enabling the label again won't put them back."

test "the mill is told what disabling a label would free, and can cancel" with test_tabs {
  play(() => {
    (first, (planner, _)) = (FirstLot(), invited("pat", :planner))
    tab = planner.open_tab("/people")
    tab.click("Disable bo@example.com")
    expect tab.is_visible("Disable bo?") and tab.is_visible("12 kg will leave lot 1. {no_way_back}")
    tab.click("Cancel")
    expect kilos_in(first.mill, first.lot) == 30 and not person_named(planner, "bo").is_disabled

    tab.click("Disable bo@example.com")
    tab.click("Disable")
    expect kilos_in(first.mill, first.lot) == 18 and tab.is_visible("Enable bo@example.com")

    // Cy has nothing to free, so there's no question.
    tab.click("Disable cy@example.com")
    expect person_named(planner, "cy").is_disabled
    tab.click("Enable cy@example.com")
    expect not person_named(planner, "cy").is_disabled
  })
}

// Lists a shade, and has the label fill a batch of it with new requests. Returns the batch's id.
fn FirstLot.fill_another(self, shade_name: Str, label: Label, weights: [Int]) -> Text {
  shade = listed(@mill, shade_name, weights.sum())
  group = weights.map(kilos => Label { ..label, request: posted(label.client, kilos, shade) })
  batch = invite_to(@mill, shade, group)
  for member in group { member.commit(batch) }
  batch
}

test "an overdue batch loses a disabled label, and a confirmed one keeps it" with test_tabs {
  play(() => {
    first = FirstLot()
    confirm_batch(first.mill, first.lot)
    second = first.fill_another("Moss", first.bo, [25])
    wait(24h * 8)
    tab = first.mill.open_tab("/people")
    tab.click("Disable bo@example.com")
    expect tab.is_visible("25 kg will leave lot 2. {no_way_back}")
    tab.click("Disable")
    tab.visit("/batches/{second}")
    expect tab.is_visible("0 of 25 kg") and tab.is_visible("Out of time")

    anns = first.open(first.ann.client)
    expect anns.is_visible("30 of 30 kg") and anns.texts(css(".who strong")) == ["You", "bo"]
    expect anns.texts(css(".standing")) == ["Committed", "Committed"]
  })
}

test "a label leaves every lot that it's in, and each lot's kilos are added up" with test_tabs {
  play(() => {
    first = FirstLot()
    _ = first.fill_another("Moss", first.bo, [1_000, 5])
    _ = first.fill_another("Ink", first.ann, [7])
    tab = first.mill.open_tab("/people")
    tab.click("Disable bo@example.com")
    expect tab.is_visible("12 kg will leave lot 1, and 1,005 kg will leave lot 2. {no_way_back}")
    tab.click("Disable")
    expect first.mill.send(Server.batches.list()).map(it => (it.lot, it.kilos))
      == [(3, 7), (2, 0), (1, 18)]
  })
}

test "a label that has moved one of two requests leaves both lots, and has declined only one place"
    with test_tabs {
  play(() => {
    mill = signed_in("admin")
    (oat, ink) = (listed(mill, "Oat", 30), listed(mill, "Ink", 20))
    scarves = Label("ann", "Scarves", 18, oat, [ink])
    hats = Label { ..scarves, request: posted(scarves.client, 12, oat, [ink], "Hats") }
    both = [oat, ink].map(shade => invite_to(mill, shade, [scarves, hats]))
    for request in [scarves, hats] { request.commit(both[0]) }

    // The list has the newest lot first.
    (anns, yours) = (scarves.client.open_tab("/batches"), css("tbody td:nth-child(4)"))
    expect anns.texts(yours) == ["None", "30 kg"]
    hats.move(both[1])
    anns.reload()
    expect anns.texts(yours) == ["12 kg", "18 kg"]

    tab = mill.open_tab("/people")
    tab.click("Disable ann@example.com")
    expect tab.is_visible("18 kg will leave lot 1, and 12 kg will leave lot 2. {no_way_back}")
    tab.click("Disable")
    expect both.map(batch => kilos_in(mill, batch)) == [0, 0]

    tab.visit("/batches/{both[0]}")
    expect tab.texts(css(".who small")) == ["Hats", "Scarves"]
    expect tab.texts(css(".standing")) == ["Declined", "Label disabled"]
    tab.visit("/batches/{both[1]}")
    expect tab.texts(css(".standing")) == ["Label disabled", "Label disabled"]
  })
}

test "no kilos are freed that the mill wasn't asked about" with test_tabs {
  play(() => {
    first = FirstLot()
    tab = first.mill.open_tab("/people")

    // Cy commits while the click is on its way.
    tab.set_network(:late_request(2s))
    tab.click("Disable cy@example.com")
    first.cy.commit(first.lot)
    tab.set_network(:ok)
    wait(15s)
    expect kilos_in(first.mill, first.lot) == 42 and not person_named(first.mill, "cy").is_disabled

    // And joins another lot while the question is open.
    tab.click("Disable cy@example.com")
    expect tab.is_visible("12 kg will leave lot 1. {no_way_back}")
    _ = first.fill_another("Moss", first.cy, [25])
    wait(15s)
    tab.click("Disable")
    expect kilos_in(first.mill, first.lot) == 42 and not person_named(first.mill, "cy").is_disabled
    expect tab.screen().contains("this has changed since you saw it")

    tab.click("Disable cy@example.com")
    expect tab.is_visible("12 kg will leave lot 1, and 25 kg will leave lot 2. {no_way_back}")
  })
}

test "if a label commits as it's disabled, only one of them succeeds" {
  play(() => {
    first = FirstLot()
    both = [
      first.cy.client.new_call(Server.answers.commit(first.cy.offer(first.lot))),
      first.mill.new_call(Server.people.disable(departure_of(first.mill, "cy"))),
    ]
    leader = each(0, 1)
    replies = simulate(only: [], () => tasks.map_index(2, i => both[(leader + i) % 2].send()))
    expect replies.count(reply => reply.status() == 200) == 1
    is_disabled = person_named(first.mill, "cy").is_disabled
    expect (is_disabled, kilos_in(first.mill, first.lot)) is (true, 30) | (false, 42)
  })
}

// ## Data from an earlier release

// The same tables as `State`, but with no rules, so it can save what earlier releases did.
type EarlierState {
  profiles: store.Table<Text, Private<Profile>> = store.Table(),
  shades: store.Table<Text, Shade> = store.Table(),
  requests: store.Table<Text, Request> = store.Table(),
  batches: store.Table<Text, Batch> = store.Table(),
  invitations: store.Table<(Text, Text), Invitation> = store.Table(),
  disabled: store.Table<Text, ()> = store.Table(),
}

EarlierState is store.Tables

EarlierState is saved_state.Stored {
  keeps_members = true
  keeps_jobs = true

  fn rules(_before: EarlierState, _after: EarlierState, edit _tx: saved_state.Tx) {}
}

const earlier = saved_state.Database<EarlierState>.new()

// Saves lot 1 at 30 kg, though Bo has been disabled.
fn save_earlier_data(folder: Path, lists_disabled: Bool) {
  with saved_state.Store = earlier.open_in(folder, store_options) {
    earlier.change(callers.no_caller(), (db, tx) => {
      db.shades.put("oat", Shade { name: "Oat", color: "#aabbcc", minimum: 30 })
      reply_by = tx.now + 24h * 7
      db.batches.put("first", Batch { lot: 1, shade_id: "oat", terms: "", reply_by, kilos: 30 })
      for (name, kilos) in [("ann", 18), ("bo", 12)] {
        email: Text = "{name}@example.com"
        id = copy members.add_account(edit tx, email, members.no_password(), earlier).id
        db.profiles.put(id, Private(id, Profile { name }))
        db.invitations.put(("first", name), Invitation {})
        db.requests.put(name, Request {
          label_id: id,
          purpose: Private<Purpose>(id, "Hats"),
          kilos,
          favorite: "oat",
          alternatives: [],
          batch_id: "first",
        })

        if name != "bo" { continue }
        members.disable(edit tx, id, members.allowed_by_app(), earlier)
        if lists_disabled { db.disabled.put(id, ()) }
      }
    })
  }
}

test "a start frees the kilos of a label that an earlier release disabled" {
  // The first release had no list of disabled accounts.
  lists_disabled = each(true, false)
  play(() => {
    main_host().run_function(() => save_earlier_data("earlier", lists_disabled))
    for _ in 0..2 {
      start(["DATA=earlier"])
      mill = signed_in("admin")
      expect kilos_in(mill, "first") == 18
      expect confirm_batch(mill, "first") fails e and e.message == twelve_short
    }
  })
}

test "a start catches up with an account that was disabled or enabled behind its back" {
  with Fs, Disk = FakeDisk.new(),
      Env = FakeEnv.new(),
      saved_state.Store = database.open(store_options) {
    id = database.change(callers.no_caller(), (_, tx) => {
      copy members.add_account(edit tx, "ann@example.com", members.no_password(), database).id
    })

    for is_disabled in [true, false] {
      database.change(callers.no_caller(), (_, tx) => if is_disabled {
        members.disable(edit tx, id, members.allowed_by_app(), database)
      } else {
        members.enable(edit tx, id, members.allowed_by_app(), database)
      })

      list_and_free_at_start()
      expect database.state().disabled.has(id) == is_disabled
    }
  }
}

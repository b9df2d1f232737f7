// What disabling a label does to its batches.
import calls { Seen }
import tasks
import test_tabs { BrowserTab, css }
import server/members
import server/private_rows { Private }
import server/rules
import server/saved_state
import server/scenarios { TestClient, becomes_true, main_host, start, wait }
import server/store
import ./account { signed_in }
import ./batches
import ./board
import ./main { play }
import ./people { disable_label, id_of, invited }
import ./planning { Tally }
import ./requests { edit_request }
import ./rows { Batch, Invitation, Profile, Purpose, Request, Shade }
import ./season { Label }
import ./shades { listed }
import ./state { store_options }

with scenarios

// Oat needs 30 kg. Ann (18 kg), Bo (12 kg) and Cy (12 kg) want only Oat, and are invited to lot 1
// for a week. Ann and Bo have committed.
data FirstLot { mill: TestClient, lot: Text, ann: Label, bo: Label, cy: Label }

fn FirstLot.new() -> FirstLot {
  mill = signed_in("admin")
  oat = listed(mill, "Oat", 30)
  ann = Label("ann", "Scarves", 18, oat, [])
  bo = Label("bo", "Hats", 12, oat, [])
  cy = Label("cy", "Gloves", 12, oat, [])
  lot = mill.send(Server.planning.invite(oat, [ann.request, bo.request, cy.request], 7, ""))
  ann.commit(lot)
  bo.commit(lot)
  FirstLot { mill, lot, ann, bo, cy }
}

fn FirstLot.kilos(self) -> Int { @mill.send(Server.batches.one(@lot)).summary.kilos }

fn FirstLot.open(self, client: TestClient) -> BrowserTab { client.open_tab("/batches/{@lot}") }

fn FirstLot.tally(self) -> Seen<Tally> {
  Seen.of(@mill.send(Server.batches.one(@lot)).tally else panic("the batch has ended"))
}

fn FirstLot.confirm(self) { @mill.send(Server.planning.confirm(@tally())) }

// The names that a label is shown on lot 1, which include its own.
fn FirstLot.met_by(self, label: Label) -> List<Text> {
  label.client.send(Server.batches.one(@lot)).places.filter_map(place => place.partner?.name)
}

const twelve_short = "Only 18 kg is committed, and Oat needs 30 kg."

test "a disabled label's kilos leave the batch, which is short until another label commits" {
  play(() => {
    first = FirstLot()
    disable_label(first.mill, "bo")
    expect first.kilos() == 18
    expect first.confirm() fails e and e.message == twelve_short

    first.cy.commit(first.lot)
    first.confirm()
    expect first.kilos() == 30 and first.met_by(first.ann) == ["ann", "cy"]
  })
}

test "disabling a label that committed far too much lets the batch go ahead without it" {
  play(() => {
    first = FirstLot()
    edit_request(first.cy.client, first.cy.request, it => { it.kilos = 5_000 })
    first.cy.commit(first.lot)
    expect first.kilos() == 5_030

    disable_label(first.mill, "cy")
    expect first.kilos() == 30
    first.confirm()
    expect first.met_by(first.ann) == ["ann", "bo"]
  })
}

test "a batch stops waiting for a disabled label, and tells only the mill why" with test_tabs {
  play(() => {
    first = FirstLot()
    disable_label(first.mill, "bo")
    (office, anns) = (first.open(first.mill), first.open(first.ann.client))
    expect office.texts(css(".who strong")) == ["ann", "cy", "bo"]
    expect office.texts(css(".standing")) == ["Committed", "No answer yet", "Label disabled"]
    expect anns.texts(css(".who strong")) == ["You", "Another label", "Another label"]
    expect anns.texts(css(".standing")) == ["Committed", "No answer yet", "Declined"]
    for tab in [office, anns] {
      expect tab.is_visible("18 of 30 kg") and tab.is_visible("12 kg yet to answer")
      expect tab.count(css(".layer.awaited")) == 1
    }

    // Cy never answered.
    disable_label(first.mill, "cy")
    office.reload()
    expect office.texts(css(".standing")) == ["Committed", "Label disabled", "Label disabled"]
    expect not office.screen().contains("yet to answer")
  })
}

test "enabling a label commits nothing, and it can commit again" with test_tabs {
  play(() => {
    first = FirstLot()
    disable_label(first.mill, "bo")
    first.mill.send(Server.people.set_disabled(id_of(first.mill, "bo"), false))
    tab = first.open(signed_in("bo"))
    expect tab.is_visible("18 of 30 kg") and tab.is_visible("24 kg yet to answer")
    expect first.mill.send(Server.board.vats())[0].kilos == 42
    tab.click("Commit 12 kg")
    expect first.kilos() == 30
  })
}

test "a planner who is about to confirm is refused once a label has been disabled" with test_tabs {
  play(() => {
    (first, (planner, _)) = (FirstLot(), invited("pat", :planner))
    tab = first.open(planner)
    tab.click("Confirm batch")
    expect tab.is_visible("Dye 30 kg of Oat?")

    // The screen may or may not have heard by the time that the planner answers.
    disable_label(first.mill, "bo")
    wait(each(0s, 15s))
    tab.click("Confirm")
    expect becomes_true(15s, () => tab.is_visible("18 of 30 kg"))
    expect tab.is_visible("Gathering commitments") and tab.is_disabled("Confirm batch")
  })
}

test "if a label is disabled as its batch is confirmed, it's either in or the batch is short" {
  play(() => {
    (first, (planner, _)) = (FirstLot(), invited("pat", :planner))
    both = [
      planner.new_call(Server.planning.confirm(first.tally())),
      first.mill.new_call(Server.people.set_disabled(id_of(first.mill, "bo"), true)),
    ]
    leader = each(0, 1)
    _ = simulate(only: [], () => tasks.map_index(2, i => both[(leader + i) % 2].send()))
    summary = first.mill.send(Server.batches.one(first.lot)).summary
    expect (summary.stage, summary.kilos) is (:confirmed, 30) | (:gathering, 18)
  })
}

// ## Data from an earlier release

// The same tables as `State`, but with no rules, so it can save what earlier releases did.
type EarlierState {
  profiles: store.Table<Text, Private<Profile>> = store.Table(),
  shades: store.Table<Text, Shade> = store.Table(),
  requests: store.Table<Text, Request> = store.Table(),
  batches: store.Table<Text, Batch> = store.Table(),
  invitations: store.Table<(Text, Text), Invitation> = store.Table(),
  disabled: store.Table<Text, ()> = store.Table(),
}

EarlierState is store.Tables

EarlierState is saved_state.Stored {
  keeps_members = true
  keeps_jobs = true

  fn rules(_before: EarlierState, _after: EarlierState, edit _tx: saved_state.Tx) {}
}

const earlier = saved_state.Database<EarlierState>.new()

// Saves lot 1 at 30 kg, though Bo has been disabled.
fn save_earlier_data(folder: Path, lists_disabled: Bool) {
  with saved_state.Store = earlier.open_in(folder, store_options) {
    earlier.change(rules.no_caller(), (db, tx) => {
      db.shades.put("oat", Shade { name: "Oat", color: "#aabbcc", minimum: 30 })
      reply_by = tx.now + 24h * 7
      db.batches.put("first", Batch { lot: 1, shade_id: "oat", terms: "", reply_by, kilos: 30 })
      for (name, kilos) in [("ann", 18), ("bo", 12)] {
        email: Text = "{name}@example.com"
        id = copy members.add_account(edit tx, email, members.no_password(), earlier).id
        db.profiles.put(id, Private(id, Profile { name }))
        db.invitations.put(("first", name), Invitation {})
        db.requests.put(name, Request {
          label_id: id,
          purpose: Private<Purpose>(id, "Hats"),
          kilos,
          favorite: "oat",
          alternatives: [],
          batch_id: "first",
        })

        if name != "bo" { continue }
        members.disable(edit tx, id, members.allowed_by_app(), earlier)
        if lists_disabled { db.disabled.put(id, ()) }
      }
    })
  }
}

test "a start frees the kilos of a label that an earlier release disabled" {
  // The first release had no list of disabled accounts.
  lists_disabled = each(true, false)
  play(() => {
    main_host().run_function(() => save_earlier_data("earlier", lists_disabled))
    for _ in 0..2 {
      start(["DATA=earlier"])
      mill = signed_in("admin")
      batch = mill.send(Server.batches.one("first"))
      expect batch.summary.kilos == 18
      tally = batch.tally else panic("it's still gathering")
      expect mill.send(Server.planning.confirm(Seen.of(tally))) fails e
        and e.message == twelve_short
    }
  })
}

// What disabling a label does to its batches.
import calls { Seen }
import server/scenarios { TestClient }
import ./account { signed_in }
import ./main { play }
import ./people { disable_label }
import ./requests { edit_request }
import ./season { Label }
import ./shades { listed }
import ./planning { Tally }
import ./batches

with scenarios

// Oat needs 30 kg. Ann (18 kg), Bo (12 kg) and Cy (12 kg) want only Oat, and are invited to lot 1
// for a week. Ann and Bo have committed.
data FirstLot { mill: TestClient, lot: Text, ann: Label, bo: Label, cy: Label }

fn FirstLot.new() -> FirstLot {
  mill = signed_in("admin")
  oat = listed(mill, "Oat", 30)
  ann = Label("ann", "Scarves", 18, oat, [])
  bo = Label("bo", "Hats", 12, oat, [])
  cy = Label("cy", "Gloves", 12, oat, [])
  lot = mill.send(Server.planning.invite(oat, [ann.request, bo.request, cy.request], 7, ""))
  ann.commit(lot)
  bo.commit(lot)
  FirstLot { mill, lot, ann, bo, cy }
}

fn FirstLot.kilos(self) -> Int { @mill.send(Server.batches.one(@lot)).summary.kilos }

fn FirstLot.confirm(self) {
  tally = @mill.send(Server.batches.one(@lot)).tally else panic("the batch has ended")
  @mill.send(Server.planning.confirm(Seen.of(tally)))
}

// The names that a label is shown on lot 1, which include its own.
fn FirstLot.met_by(self, label: Label) -> List<Text> {
  label.client.send(Server.batches.one(@lot)).places.filter_map(place => place.partner?.name)
}

const twelve_short = "Only 18 kg is committed, and Oat needs 30 kg."

test "a disabled label's kilos leave the batch, which is short until another label commits" {
  play(() => {
    first = FirstLot()
    disable_label(first.mill, "bo")
    expect first.kilos() == 18
    expect first.confirm() fails e and e.message == twelve_short

    first.cy.commit(first.lot)
    first.confirm()
    expect first.kilos() == 30 and first.met_by(first.ann) == ["ann", "cy"]
  })
}

test "disabling a label that committed far too much lets the batch go ahead without it" {
  play(() => {
    first = FirstLot()
    edit_request(first.cy.client, first.cy.request, it => { it.kilos = 5_000 })
    first.cy.commit(first.lot)
    expect first.kilos() == 5_030

    disable_label(first.mill, "cy")
    expect first.kilos() == 30
    first.confirm()
    expect first.met_by(first.ann) == ["ann", "bo"]
  })
}

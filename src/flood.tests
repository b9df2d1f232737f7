// Anyone can join and post, so no screen's work may grow much faster than the number of requests.
// A test counts CPU time in steps, so these don't depend on the machine.
import tasks
import server/backend { fake_user }
import server/private_rows { Private }
import server/saved_state
import ./batches
import ./board
import ./requests
import ./rows { Batch, Invitation, Request, Shade }
import ./state { State }

const flood_size = 20_000

// How far the flood has got with Oat.
type Progress = preferred | accepted | invited | declined | committed | confirmed

fn flooded(progress: Progress) -> State {
  var db = State {}
  for name in ["oat", "ink"] {
    db.shades.put(name, Shade { name, color: "#aabbcc", minimum: 5_000 })
  }

  has_batch = progress is not :preferred | :accepted
  is_in = progress is :committed | :confirmed
  if has_batch {
    db.batches.put("lot", Batch {
      lot: 1,
      shade_id: "oat",
      terms: "",
      reply_by: Moment.epoch() + 1h,
      kilos: if is_in { flood_size } else { 0 },
      status: if progress is :confirmed { :confirmed(Moment.epoch(), 5_000) } else { :gathering },
    })
  }

  for i in 0..flood_size {
    (id, label_id) = (i.zero_pad(32), Text("label {i / 25}"))
    db.profiles.put(label_id, Private(label_id, rows.Profile { name: label_id }))
    db.requests.put(id, Request {
      label_id,
      purpose: Private<rows.Purpose>(label_id, "Scarves"),
      kilos: 1,
      favorite: if progress is :accepted { "ink" } else { "oat" },
      alternatives: [if progress is :accepted { "oat" } else { "ink" }],
      batch_id: if is_in { "lot" } else { none },
    })

    if has_batch {
      db.invitations.put(("lot", id), Invitation { is_declined: progress is :declined })
    }
  }

  db
}

fn in_time(query: fn() -> Int) -> Int {
  tasks.isolated(limits: tasks.Limits { cpu: :total(1s) }, () => query())
}

test "a label's screens keep up with a flood of requests" {
  set_time_limit(2m)
  (db, now) = (flooded(each(Progress.all)), saved_state.fake_tx("", Moment.epoch()).now)

  // This label's requests come last, where a search would take longest to find them.
  user = fake_user("label {(flood_size - 1) / 25}")
  expect in_time(() => board.vats(user, db).size) == 2
  expect in_time(() => requests.mine(user, db).size) == 25
  expect in_time(() => batches.to_do(user, db, now).size) <= db.batches.size()
  for batch in batches.list(user, db, now) {
    expect in_time(() => batches.one(user, db, now, batch.id).places.size) == flood_size
  }
}

import calls { Edit, Seen }
import json
import server/access_test { Customer }
import server/request_search
import server/scenarios { Reply, TestClient, anonymous, checkpoint }
import server/two_worlds
import ./answers { Lot, Move }
import ./batches
import ./main { play }
import ./people
import ./plan
import ./planning { Tally }
import ./proposals { Proposal }
import ./requests { Details }
import ./reset
import ./roles { Role }
import ./sending { VatTerms }
import ./shades
import ./helpers/accounts { departure_of, id_of, invited, joined, set_profile, signed_in }
import ./helpers/emails { mailed_code }
import ./helpers/labels { Label, posted }
import ./helpers/mill { call_off_batch, confirm_batch, invite_to, listed, plan_call }
import ./helpers/season { Season }

// This fails if a user can see or change what's another's, or use what's only for staff. It finds
// each export by itself, and what the app is meant to share is listed here.
test "each route keeps users apart" with scenarios {
  set_time_limit(5m)
  access_test.run(play, set_up_users_who_move, [
    :shared("/_calls/account/join"),
    :shared("/_calls/reset/*"),
    :shared("/_calls/shades/list"),
    :shared("/_calls/board/*"),
    :shared_input("/_calls/requests/*", "favorite"),
    :shared_input("/_calls/requests/*", "alternatives"),
  ])
}

// The test above lets a `:shared` route send anything. This one plays a scene twice, changing only
// a secret, and fails if any route then sends an outsider something different.
test "only staff can tell what a member's email address is" with scenarios {
  set_time_limit(5m)
  two_worlds.run(play, worlds => {
    season = Season()
    batch = season.fill_oat()
    _ = worlds.secretly_either(
      owner: season.mill,
      outsiders: [season.bo.client, anonymous()],
      () => season.mill.post_call(Server.people.invite("Ed", "ed@example.com", :designer)),
      () => season.mill.post_call(Server.people.invite("Ed", "ted@example.com", :designer)),
    )
    pry(season, season.bo.client, batch)
    pry(season, anonymous(), batch)
  })
}

// Has an outsider send the writes that `two_worlds` can't make up, aimed at Ann and her batch. It
// compares their replies with the rest.
fn pry(season: Season, outsider: TestClient, batch: Str) {
  Season { oat, ink, ann, bo, .. } = season
  tally = Seen.of(Tally { batch_id: batch, kilos: 30, request_ids: [ann.request, bo.request] })
  _ = outsider.post_call(Server.planning.invite(ink, [ann.request], 7, ""))
  proposals = [Proposal { shade_id: ink, request_ids: [ann.request], basis: "" }]
  _ = outsider.post_call(
    Server.plan.send(Seen.of(proposals), [VatTerms { shade_id: ink, terms: "" }], 7)
  )
  _ = outsider.post_call(Server.planning.invite_more(batch, [ann.request]))
  _ = outsider.post_call(Server.planning.give_another_week(batch))
  _ = outsider.post_call(Server.planning.confirm(tally))
  _ = outsider.post_call(Server.planning.call_off(tally))
  leaving = Lot { batch_id: batch, number: 1, shade_name: "Oat" }
  for request_id in [ann.request, season.di.request] {
    move = Move { batch_id: batch, request_id, kilos: 18, leaving }
    _ = outsider.post_call(Server.answers.move(Seen.of(move)))
  }

  _ = outsider.post_call(Server.shades.add("Arran", "#aabbcc", 30))
  _ = outsider.post_call(Server.people.invite("Arran", "ed@example.com", :designer))
  _ = outsider.post_call(Server.requests.post(Details {
    purpose: "Socks",
    kilos: 3,
    favorite: oat,
  }))

  (guest, since) = (Text("guest-of-{outsider.name}"), checkpoint())
  season.mill.send(Server.people.invite(guest, "{guest}@example.com", :designer))
  outsider.send(Server.reset.set_password(mailed_code(guest, since), "a-password"))
}

test "until a batch is confirmed, nothing tells its labels who the others are" with scenarios {
  set_time_limit(5m)
  is_called_off = each(false, true)
  two_worlds.run(play, worlds => {
    season = Season()
    batch = season.fill_oat()
    if is_called_off { call_off_batch(season.mill, batch) }
    _ = worlds.secretly_either(
      owner: season.mill,
      outsiders: [season.bo.client],
      () => set_profile(season.ann.client, "Arran", contact: "Arran"),
      () => set_profile(season.ann.client, "Ailsa", contact: "Ailsa"),
    )
    pry(season, season.bo.client, batch)
  })
}

test "a label that was invited but didn't commit learns no names" with scenarios {
  set_time_limit(5m)
  two_worlds.run(play, worlds => {
    season = Season()
    batch = season.fill_oat()
    confirm_batch(season.mill, batch)
    _ = worlds.secretly_either(
      owner: season.bo.client,
      outsiders: [season.di.client],
      () => set_profile(season.ann.client, "Arran", contact: "Arran"),
      () => set_profile(season.ann.client, "Ailsa", contact: "Ailsa"),
    )
    pry(season, season.di.client, batch)
  })
}

test "not even a partner learns what a label's yarn is for" with scenarios {
  set_time_limit(5m)
  two_worlds.run(play, worlds => {
    season = Season()
    _ = worlds.secretly_either(
      owner: season.mill,
      outsiders: [season.bo.client],
      () => set_purpose(season.ann, "Socks"),
      () => set_purpose(season.ann, "Vests"),
    )
    batch = season.fill_oat()
    confirm_batch(season.mill, batch)
    pry(season, season.bo.client, batch)
  })
}

// The secret here is no name, but which label made a request. An id or an order could give it away.
test "not even a partner learns who is behind a request on the board" with scenarios {
  set_time_limit(5m)
  two_worlds.run(play, worlds => {
    season = Season()
    Season { mill, oat, ink, ann, bo, cy, .. } = season
    batch = season.fill_oat()
    confirm_batch(mill, batch)
    posting = Server.requests.post(Details {
      purpose: "Socks",
      kilos: 25,
      favorite: ink,
      alternatives: [oat],
    })

    reply = worlds.secretly_either(
      owner: mill,
      outsiders: [bo.client],
      () => ann.client.post_call(posting),
      () => cy.client.post_call(posting),
    )
    group = [json.decode<Text>(reply.body), copy cy.request, posted(bo.client, 25, ink)]
    _ = mill.send(Server.planning.invite(ink, group, 7, ""))
    pry(season, bo.client, batch)
  })
}

// Signing in is left out, since whoever has Cy's password is told that the account is disabled.
test "a batch's labels can't tell whether another was disabled or withdrew" with scenarios {
  set_time_limit(5m)
  two_worlds.run(
    play,
    worlds => {
      season = Season()
      Season { mill, ink, cy, di, .. } = season
      batch = invite_to(mill, ink, [cy, di])
      cy.commit(batch)
      leaving = Server.people.disable(departure_of(mill, "cy"))
      withdrawing = Server.answers.decline(cy.offer(batch))
      _ = worlds.secretly_either(
        owner: mill,
        outsiders: [di.client],
        () => mill.post_call(leaving),
        () => cy.client.post_call(withdrawing),
      )
      pry(season, di.client, batch)
    },
    except: ["POST /_calls/account/sign_in"],
  )
}

fn set_purpose(label: Label, purpose: Str) -> Reply {
  was = label.client.send(Server.requests.one(label.request)).details
  label.client.post_call(Server.requests.update(label.request, Edit.of(was, Details {
    ..was,
    purpose,
  })))
}

test "partners in one batch are strangers in the next" with scenarios {
  play(() => {
    season = Season()
    Season { mill, rust, ann, bo, .. } = season
    confirm_batch(mill, season.fill_oat())
    again = [ann, bo].map(label => Label { ..label, request: posted(label.client, 10, rust) })
    batch = invite_to(mill, rust, again)
    for label in again { label.commit(batch) }
    anns = copy bo.client.send(Server.batches.one(batch)).places[0]
    expect anns.who is none and anns.partner is none and anns.offer is none
  })
}

test "a partner isn't named on another batch that the same request was invited to" with scenarios {
  play(() => {
    season = Season()
    Season { mill, ink, ann, cy, di, .. } = season
    (gathering, confirmed) = (invite_to(mill, ink, [ann, cy, di]), season.fill_oat())
    di.commit(confirmed)
    confirm_batch(mill, confirmed)
    expect di.partners_shown(confirmed) == ["ann", "bo", "di"]
    expect di.partners_shown(gathering) == ["?", "?", "?"]
  })
}

test "no run of requests breaks a rule or panics" (seed: request_search.Seed) with scenarios {
  set_time_limit(10m)
  request_search.run(play, seed, set_up_users, requests: 200)
}

// What a planner may use follows `except`, so a route that's added later has to refuse one too.
const only_for_admins = """
  /_calls/people/* except /_calls/people/list /_calls/people/invite /_calls/people/withdraw
  /_calls/people/disable /_calls/people/enable
  """

// This is called for each of two users, on one server. If the test can't make an export work, it
// prints a line to add here, and a release waits for that.
fn set_up_users(name: Str) -> Customer {
  (user, signed_out, admin) = (joined(name), joined("old-{name}"), signed_in("admin"))
  expect signed_out.post("/_calls/sign_out", "").status() == 204
  ((clerk, _), (leaver, _)) = (invited("clerk-{name}", :planner), invited("left-{name}", :planner))
  leaving = departure_of(admin, "left-{name}")
  set_up_invitees(admin, name)
  set_up_batch(admin, user, name)
  set_up_plan(admin, user, name)
  Customer {
    people: [user],
    staff: [copy admin, copy clerk],  // They may see every user's data.
    staff_only: [
      "/_calls/people/*",
      "/_calls/plan/*",
      "/_calls/planning/*",
      "/_calls/requests/uncommitted",
      "/_calls/shades/* except /_calls/shades/list",
    ],
    refused: [(signed_out, "/_calls/account/my_profile"), (clerk, only_for_admins)],
    leavers: [(leaver, admin.new_call(Server.people.disable(leaving)))],
  }
}

// The request search can't replay a move, and takes several times as long if its set-up has one.
fn set_up_users_who_move(name: Str) -> Customer {
  customer = set_up_users(name)
  set_up_move(customer.staff[0], customer.people[0], name)
  customer
}

// Only an account with no requests can be given a role, and only one that hasn't accepted can be
// withdrawn. So this does both to one such account, and leaves another for the test to try.
fn set_up_invitees(admin: TestClient, name: Str) {
  for invitee in ["new-{name}", "spare-{name}"] {
    admin.send(Server.people.invite(invitee, "{invitee}@example.com", :designer))
  }

  id = id_of(admin, "new-{name}")
  for role in [Role.admin, :planner, :designer] { admin.send(Server.people.set_role(id, role)) }
  admin.send(Server.people.withdraw(id))

  // These can be sent again, since this account stays.
  admin.send(Server.people.disable(departure_of(admin, "spare-{name}")))
  admin.send(Server.people.enable(id_of(admin, "spare-{name}")))
}

// Leaves the label with a batch of each kind, to which it committed one of two requests.
fn set_up_batch(mill: TestClient, client: TestClient, name: Str) {
  // Shades are public, so this one mustn't have the whole name that the test looks for.
  shade = listed(mill, "Shade {name.first_bytes(1)}")
  for ending in ["confirmed", "called off", "still gathering"] {
    group = List.filled_by(2, _ => posted(client, 30, shade, purpose: "{name}'s scarves"))
    batch = mill.send(Server.planning.invite(shade, group, 7, "Terms for {name}"))
    mill.send(Server.planning.invite_more(batch, group))
    label = Label { client, request: group[0] }
    label.decline(batch)
    label.commit(batch)
    if ending == "confirmed" { confirm_batch(mill, batch) }
    if ending == "called off" { call_off_batch(mill, batch) }
  }
}

// Leaves the label with kilos that it has moved, and can move back.
fn set_up_move(mill: TestClient, client: TestClient, name: Str) {
  (from, to) =
    (listed(mill, "From {name.first_bytes(1)}"), listed(mill, "To {name.first_bytes(1)}"))
  label = Label { client, request: posted(client, 30, from, [to], "{name}'s gloves") }
  both = [from, to].map(shade => invite_to(mill, shade, [label]))
  label.commit(both[0])
  label.move(both[1])
}

// Calls off the plan's batch, which leaves a shade and a request that can be invited again.
fn set_up_plan(mill: TestClient, client: TestClient, name: Str) {
  shade = listed(mill, "Planned {name.first_bytes(1)}")
  _ = posted(client, 30, shade, purpose: "{name}'s hats")

  // The second user's plan has the first's vat too, and both have to send the same.
  var own = mill.send(Server.plan.work_out([]))
  own.vats.retain(vat => vat.shade.id == shade)
  own.proposals.retain(proposal => proposal.shade_id == shade)
  for batch in mill.send(plan_call(own)) { call_off_batch(mill, batch) }
}

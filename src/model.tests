// Plays generated seasons on the real server and on a plain model, which is written from NOTES.md
// and calls none of the server's code. They have to allow and refuse the same actions, and show
// everyone the same things. No reply or email may have anything of a label's that it shouldn't.
import calls { Edit, Seen }
import test_tabs { css }
import server/scenarios { Reply, TestClient, checkpoint, kill, start, wait }
import ./answers { Answer, Move, Offer }
import ./batches
import ./board
import ./main { play }
import ./people
import ./plan { Plan }
import ./planning { Tally }
import ./requests { Details }
import ./shades
import ./helpers/accounts { departure_of, invited, signed_in }
import ./helpers/emails { emails_since }
import ./helpers/mill { listed, plan_call }

with scenarios, test_tabs

// There are few of each, so that actions often meet.
type Name = arran | bute | cumbrae
type Color = oat | ink
type Weight = Int where 1 <= it <= 3

// Each label has one request at a time, and an action on a color is about its newest batch.
type Action =
  | ask(Name, kilos: Weight, favorite: Color, takes_either: Bool)
  | remove(Name)
  | invite(Color, leaving_out: Name?)
  | open_plan(leaving_out: Color?)
  | send_plan
  | commit(Name, Color)
  | decline(Name, Color)
  | ask_to_move(Name)
  | move(Name)
  | everyone_commits(Color)
  | confirm(Color)
  | call_off(Color)
  | extend(Color)
  | set_minimum(Color, Weight)
  | disable_or_enable(Name)
  | pass_a_week
  | crash

data Member {
  client: TestClient,
  account_id: Text,
  is_disabled: Bool = false,
  question: Question? = none,
}

data Vat { id: Text, minimum: Int }

// `lot` is the batch that it's committed to, as a position in `Mill.lots`.
data Wish {
  id: Text,
  name: Name,
  kilos: Int,
  favorite: Color,
  takes_either: Bool,
  lot: Int? = none,
}

fn Wish.accepts(self, color: Color) -> Bool { @takes_either or @favorite == color }

type Ending = confirmed | called_off

// `invited` and `declined` have requests' ids.
data Lot {
  id: Text,
  color: Color,
  invited: List<Text>,
  declined: List<Text> = [],
  is_overdue: Bool = false,
  ending: Ending? = none,
}

// A plan on the planner's screen, with the requests and the shades as they were then.
data OpenPlan { plan: Plan, wishes: List<Wish>, vats: List<Vat> }

// A question on a label's screen. `from` and `to` are positions in `Mill.lots`.
data Question { request_id: Text, kilos: Int, from: Int, to: Int }

data Mill {
  planner: TestClient,
  members: List<Member>,
  vats: List<Vat>,
  wishes: List<Wish> = [],
  lots: List<Lot> = [],
  open_plan: OpenPlan? = none,
}

fn Mill.new() -> Mill {
  planner = signed_in("admin")
  members = Name.all.map(name => {
    (client, account_id) = invited(name.name)
    Member { client, account_id }
  })

  vats = Color.all.map(color => Vat { id: listed(planner, color.name, 3), minimum: 3 })
  Mill { planner, members, vats }
}

// ## What the model knows

fn Mill.client(self, name: Name) -> TestClient { @members[Int(name)].client }
fn Mill.can_sign_in(self, name: Name) -> Bool { not @members[Int(name)].is_disabled }
fn Mill.active(self) -> List<Name> { Name.all.filter(name => @can_sign_in(name)) }
fn Mill.newest_lot(self, color: Color) -> Int? { @lots.find_last_where(it => it.color == color) }
fn Mill.in_lot(self, lot: Int) -> List<Wish> { @wishes.filter(wish => wish.lot == lot) }
fn Mill.kilos_in(self, lot: Int) -> Int { @in_lot(lot).sum(wish => wish.kilos) }

fn Mill.gathering(self, color: Color) -> Int? {
  @lots.find_where(lot => lot.color == color and lot.ending is none)
}

// Finds the label's request that isn't in a confirmed batch.
fn Mill.current(self, name: Name) -> Int? {
  @wishes.find_where(
    wish => wish.name == name and (wish.lot is not some(lot) or @lots[lot].ending is none)
  )
}

fn Mill.details(self, wish: Wish) -> Details {
  others = Color.all.filter(color => color != wish.favorite and wish.takes_either)
  Details {
    purpose: "Socks by {wish.name.name}",
    kilos: wish.kilos,
    favorite: @vats[Int(wish.favorite)].id,
    alternatives: others.map(color => copy @vats[Int(color)].id),
  }
}

fn Mill.answer(self, wish: Wish, lot: Int) -> Answer {
  if wish.lot == lot { return :committed }
  if wish.lot is not none { return :committed_elsewhere }
  if not wish.accepts(@lots[lot].color) { return :dropped_shade }
  if @lots[lot].declined.has(wish.id) { :declined } else { :waiting }
}

// A disabled label isn't waited for, and only the mill is told why.
fn Mill.shown_answers(self, lot: Int, is_for_mill: Bool) -> List<(Int, Int)> {
  invited = @wishes.filter(wish => @lots[lot].invited.has(wish.id))
  placed = if @lots[lot].ending is none { invited } else { @in_lot(lot) }
  placed
    .map(wish => {
      var answer = @answer(wish, lot)
      if answer is :waiting and not @can_sign_in(wish.name) {
        answer = if is_for_mill { :disabled } else { :declined }
      }

      (Int(answer), wish.kilos)
    })
    .sorted()
}

// This leaves out the time to answer, which the screen is sent separately.
fn Mill.could_move(self, wish: Wish, to: Int) -> Bool {
  wish.lot is some(from)
    and from != to
    and @lots[from].ending is none
    and @lots[to].ending is none
    and @lots[to].invited.has(wish.id)
    and wish.accepts(@lots[to].color)
}

fn Mill.as_move(self, question: Question) -> Move {
  Question { request_id, kilos, from, to } = question
  leaving = answers.Lot {
    batch_id: @lots[from].id,
    number: from + 1,
    shade_name: @lots[from].color.name,
  }

  Move { batch_id: @lots[to].id, request_id, kilos, leaving }
}

fn Mill.is_set_aside(self, wish: Wish) -> Bool {
  @can_sign_in(wish.name) and Color.all.any(color => {
    @gathering(color) is some(at)
      and @lots[at].invited.has(wish.id)
      and @answer(wish, at) is :waiting
  })
}

fn Mill.to_plan_with(self) -> List<Wish> {
  @wishes.filter(wish => wish.lot is none and @can_sign_in(wish.name) and not @is_set_aside(wish))
}

// Tries each request in each color and left over. Gives the best plan's kilos, and its compromises
// and vats as negatives.
fn Mill.best_plan(self, colors: [Color]) -> (Int, Int, Int) {
  var plans: List<List<(Wish, Color)>> = [[]]
  for wish in @to_plan_with() {
    for plan in copy plans {
      for color in colors {
        if wish.accepts(color) { plans.push(plan + [(copy wish, color)]) }
      }
    }
  }

  var best = (0, 0, 0)
  for plan in plans {
    loads =
      Color.all.map(color => plan.sum(((wish, at)) => if at == color { wish.kilos } else { 0 }))
    if Color.all.any(color => 0 < loads[Int(color)] < @vats[Int(color)].minimum) { continue }
    compromises = plan.count(((wish, color)) => wish.favorite != color)
    worth = (loads.sum(), -compromises, -loads.count(kilos => kilos > 0))
    if worth > best { best = worth }
  }

  best
}

// ## Acting

// Returns whether the action was carried out, which it has to be exactly when the model allows it.
fn Mill.went(self, reply: Reply, is_allowed: Bool, by: Name? = none) -> Bool {
  expect reply.status() < 500 and (reply.status() == 200) == is_allowed
  if by is some(name) { @expect_no_secrets(reply, name) }
  is_allowed
}

fn Mill.act(edit self, action: Action) {
  match action {
    :ask(name, kilos, favorite, takes_either) =>
      @ask(Wish { id: "", name, kilos, favorite, takes_either })
    :remove(name) => @remove(name)
    :invite(color, leaving_out) => @invite(color, leaving_out)
    :open_plan(leaving_out) => @open_plan = OpenPlan {
      plan: @checked_plan(leaving_out),
      wishes: @wishes,
      vats: @vats,
    }
    :send_plan => @send_plan()
    :commit(name, color) => @reply(name, color, is_commitment: true)
    :decline(name, color) => @reply(name, color, is_commitment: false)
    :ask_to_move(name) => @ask_to_move(name)
    :move(name) => @move(name)
    :everyone_commits(color) => {
      for name in Name.all { @reply(name, color, is_commitment: true) }
    }
    :confirm(color) => @end(color, :confirmed)
    :call_off(color) => @end(color, :called_off)
    :extend(color) => @extend(color)
    :set_minimum(color, kilos) => {
      edit vat = @vats[Int(color)]
      vat.minimum =
        @planner.send(Server.shades.set_minimum(vat.id, Edit.of(vat.minimum, kilos + 2)))
    }
    :disable_or_enable(name) => if @can_sign_in(name) { @disable(name) } else { @enable(name) }
    :pass_a_week => {
      wait(24h * 7)
      for edit lot in @lots { lot.is_overdue = true }

      // A session ends after some weeks.
      @planner = signed_in("admin")
      for name in @active() { @members[Int(name)].client = signed_in(name.name) }
    }
    :crash => {
      kill()
      start([])
    }
  }
}

// Edits the label's request, or posts one if it has none.
fn Mill.ask(edit self, wish: Wish) {
  if not @can_sign_in(wish.name) { return }
  client = @client(wish.name)
  at = @current(wish.name) else {
    @wishes.push(Wish { ..wish, id: client.send(Server.requests.post(@details(wish))) })
    return
  }

  was = copy @wishes[at]
  reply = client.post_call(Server.requests.update(was.id, Edit.of(@details(was), @details(wish))))
  if @went(reply, was.lot is none, by: wish.name) { @wishes[at] = Wish { ..wish, id: was.id } }
}

// Removes the label's newest request, which may be in a confirmed batch.
fn Mill.remove(edit self, name: Name) {
  if not @can_sign_in(name) { return }
  at = @wishes.find_last_where(wish => wish.name == name) else return
  seen = Seen.of(@client(name).send(Server.requests.one(@wishes[at].id)))
  reply = @client(name).post_call(Server.requests.remove(seen))
  if @went(reply, @wishes[at].lot is none, by: name) { _ = @wishes.remove(at) }
}

// Starts a batch, or invites more to the one that's gathering.
fn Mill.invite(edit self, color: Color, leaving_out: Name?) {
  group =
    @wishes.filter(wish => wish.lot is none and wish.accepts(color) and wish.name != leaving_out)
  ids = group.map(wish => copy wish.id)
  if @gathering(color) is some(at) {
    reply = @planner.post_call(Server.planning.invite_more(@lots[at].id, ids))
    can_answer = group.all(wish => @can_sign_in(wish.name) or @lots[at].invited.has(wish.id))
    if @went(reply, can_answer and not @lots[at].is_overdue) { @lots[at].invited.extend(ids) }
    return
  }

  vat = copy @vats[Int(color)]
  reply = @planner.post_call(Server.planning.invite(vat.id, ids, 7, ""))
  can_answer = group.all(wish => @can_sign_in(wish.name))
  if @went(reply, can_answer and group.sum(wish => wish.kilos) >= vat.minimum) {
    id = copy @planner.send(Server.batches.list())[0].id
    @lots.push(Lot { id, color, invited: ids })
  }
}

// Sends the plan that's open, however old it is.
fn Mill.send_plan(edit self) {
  if @open_plan is none { @act(:open_plan(none)) }
  OpenPlan { plan, wishes, vats } = @open_plan.take() else panic("it has just been opened")
  groups = plan.vats.map(vat => (color_of(vat), planned_ids(vat)))
  is_unchanged = groups.all(((color, ids)) => {
    @gathering(color) is none
      and @vats[Int(color)] == vats[Int(color)]
      and wishes.all(wish => not ids.has(wish.id) or @to_plan_with().has(wish))
  })

  reply = @planner.post_call(plan_call(plan))
  if not @went(reply, is_unchanged and not groups.is_empty()) { return }
  listed_lots = @planner.send(Server.batches.list()).reversed()
  for (color, ids) in groups {
    @lots.push(Lot { id: listed_lots[@lots.size].id, color, invited: ids })
  }
}

fn color_of(vat: board.Vat) -> Color { Color.from_name(vat.shade.name) else panic("it's listed") }

fn planned_ids(vat: board.Vat) -> List<Text> {
  vat.shares.filter_map(it => copy it.who?.request_id)
}

fn Mill.reply(edit self, name: Name, color: Color, is_commitment: Bool) {
  (some(at), some(lot_at)) = (@current(name), @newest_lot(color)) else return
  (wish, lot) = (copy @wishes[at], copy @lots[lot_at])
  answer = @answer(wish, lot_at)
  seen = Seen.of(Offer { batch_id: lot.id, request_id: wish.id, kilos: wish.kilos, answer })
  call = if is_commitment { Server.answers.commit(seen) } else { Server.answers.decline(seen) }
  is_free = wish.lot is none and wish.accepts(color)
  is_allowed = lot.ending is none
    and @can_sign_in(name)
    and lot.invited.has(wish.id)
    and if is_commitment { is_free and not lot.is_overdue } else { is_free or wish.lot == lot_at }
  if not @went(@client(name).post_call(call), is_allowed, by: name) { return }

  @wishes[at].lot = if is_commitment { lot_at } else { none }
  @lots[lot_at].declined.retain(id => id != wish.id)
  if not is_commitment { @lots[lot_at].declined.push(wish.id) }
}

// Asks about moving the label's newest committed request to the other color, whether or not it can.
fn Mill.ask_to_move(edit self, name: Name) {
  wish = copy @wishes.last_where(it => it.name == name and it.lot is not none) else return
  from = wish.lot else panic("it's committed")
  to = @newest_lot(if @lots[from].color is :oat { :ink } else { :oat }) else return
  @members[Int(name)].question = Question { request_id: wish.id, kilos: wish.kilos, from, to }
}

// Says yes to the label's question, however old it is. With none open, it commits if it has to, and
// asks, or else few generated seasons would have a move.
fn Mill.move(edit self, name: Name) {
  if @members[Int(name)].question is none {
    if @wishes.all(it => it.name != name or it.lot is none) { @act(:commit(name, :oat)) }
    @ask_to_move(name)
  }

  question = @members[Int(name)].question.take() else return
  Question { request_id, kilos, from, to } = question
  is_allowed = @can_sign_in(name) and not @lots[to].is_overdue and @wishes.any(wish => {
    wish.id == request_id and wish.kilos == kilos and wish.lot == from and @could_move(wish, to)
  })

  reply = @client(name).post_call(Server.answers.move(Seen.of(@as_move(question))))
  if not @went(reply, is_allowed, by: name) { return }
  for edit wish in @wishes {
    if wish.id == request_id { wish.lot = to }
  }

  @lots[from].declined.push(request_id)
  @lots[to].declined.retain(id => id != request_id)
}

fn Mill.end(edit self, color: Color, ending: Ending) {
  at = @newest_lot(color) else return
  request_ids = @in_lot(at).map(wish => copy wish.id)
  seen = Seen.of(Tally { batch_id: @lots[at].id, kilos: @kilos_in(at), request_ids })
  (call, is_ready) = match ending {
    :confirmed => (Server.planning.confirm(seen), @kilos_in(at) >= @vats[Int(color)].minimum)
    :called_off => (Server.planning.call_off(seen), true)
  }

  if not @went(@planner.post_call(call), is_ready and @lots[at].ending is none) { return }
  @lots[at].ending = ending
  for edit wish in @wishes {
    if ending is :called_off and wish.lot == at { wish.lot = none }
  }
}

fn Mill.extend(edit self, color: Color) {
  at = @newest_lot(color) else return
  reply = @planner.post_call(Server.planning.give_another_week(@lots[at].id))
  if @went(reply, @lots[at].ending is none and @lots[at].is_overdue) {
    @lots[at].is_overdue = false
  }
}

// Frees the label's kilos from each batch that hasn't ended, even if it has run out of time.
fn Mill.disable(edit self, name: Name) {
  leaving = departure_of(@planner, name.name)
  expect leaving.value.commitments.map(it => (it.lot, it.kilos))
    == @wishes.filter_map(wish => match wish.lot {
      some(at) if wish.name == name and @lots[at].ending is none => some((at + 1, wish.kilos))
      else => none
    })

  @planner.send(Server.people.disable(leaving))
  @members[Int(name)].is_disabled = true
  for edit wish in @wishes {
    if wish.name == name and wish.lot is some(lot) and @lots[lot].ending is none { wish.lot = none }
  }
}

fn Mill.enable(edit self, name: Name) {
  edit member = @members[Int(name)]
  @planner.send(Server.people.enable(member.account_id))
  member.is_disabled = false
  member.client = signed_in(name.name)
}

// ## Looking

// Goes by the reply's text, so that it covers any field that's added later.
fn Mill.expect_no_secrets(self, reply: Reply, viewer: Name, partners: [Name] = []) {
  for name in Name.all {
    if name == viewer { continue }
    expect reply.contains(name.name) == partners.has(name)
    expect not reply.contains("Socks by {name.name}") and not reply.contains("{name.name}@")
    expect not reply.contains(@members[Int(name)].account_id)
  }

  expect @wishes.all(wish => wish.name == viewer or not reply.contains(wish.id))
}

fn Mill.check_board(self, viewer: Name) {
  @expect_no_secrets(@client(viewer).post_call(Server.board.vats()), viewer)
  shown = @client(viewer).send(Server.board.vats())
  for color in Color.all {
    vat = shown.first_where(it => it.shade.name == color.name) else panic("it's on the board")
    lot = @gathering(color)

    // Kilos count toward a shade if they're in its batch, or their label could yet put them there.
    counted = @wishes.filter(wish => match lot {
      some(at) => wish.lot == at or (@answer(wish, at) is :waiting and @can_sign_in(wish.name))
      none => wish.lot is none and wish.accepts(color) and @can_sign_in(wish.name)
    })

    expect vat.shares.map(share => (Int(share.kilos), share.prefers is none)).sorted()
      == counted.map(wish => (wish.kilos, wish.favorite == color)).sorted()
    can_fill = lot is none and counted.sum(wish => wish.kilos) >= @vats[Int(color)].minimum
    expect (vat.outlook is :fills(_)) == can_fill
    expect (vat.outlook == :gathering(@kilos_in(lot else -1))) == (lot is not none)
  }
}

fn Mill.check_batches(self, viewer: Name) {
  client = @client(viewer)
  var visible = List<Text>(), waiting = List<Text>()
  for at, lot in @lots {
    invited = @wishes.filter(wish => lot.invited.has(wish.id))
    own = invited.filter(wish => wish.name == viewer)
    names = @in_lot(at).map(wish => wish.name)
    has_met = lot.ending == :confirmed and names.has(viewer)
    reply = client.post_call(Server.batches.one(lot.id))
    @expect_no_secrets(reply, viewer, partners: if has_met { names } else { [] })
    expect reply.status() == if own.is_empty() { 404 } else { 200 }
    if own.is_empty() { continue }

    visible.push(lot.id)
    is_open = lot.ending is none and not lot.is_overdue
    if is_open and own.any(wish => @answer(wish, at) is :waiting) { waiting.push(lot.id) }
    batch = client.send(Server.batches.one(lot.id))
    expect batch.summary.kilos == @kilos_in(at) and batch.summary.is_open == is_open
    expect answers_on(batch) == @shown_answers(at, is_for_mill: false)
    expect batch.places.filter_map(place => copy place.move) == own.filter_map(wish => {
      if not @could_move(wish, at) { return none }
      @as_move(Question { request_id: wish.id, kilos: wish.kilos, from: try wish.lot, to: at })
    })
  }

  for (query, ids) in [(Server.batches.list(), visible), (Server.batches.to_do(), waiting)] {
    @expect_no_secrets(client.post_call(query), viewer)
    expect client.send(query).map(batch => copy batch.id) == ids.reversed()
  }
}

fn Mill.checked_plan(self, leaving_out: Color?) -> Plan {
  left_out = Color.all.filter(color => color == leaving_out).map(color => copy @vats[Int(color)].id)
  plan = @planner.send(Server.plan.work_out(left_out))
  colors = Color.all.filter(color => color != leaving_out and @gathering(color) is none)
  compromises = plan.vats.sum(vat => vat.shares.count(share => share.prefers is not none))
  expect (plan.vats.sum(vat => vat.kilos), -compromises, -plan.vats.size) == @best_plan(colors)
  expect (plan.vats.flat_map(planned_ids) + plan.left_over.map(it => copy it.id)).sorted()
    == @to_plan_with().map(wish => copy wish.id).sorted()
  expect plan.set_aside == @wishes.count(wish => @is_set_aside(wish))
  plan
}

fn Mill.check_planner(self) {
  _ = @checked_plan(leaving_out: none)
  postings = @planner.send(Server.requests.uncommitted())
  expect postings.map(it => (copy it.request.id, it.is_label_disabled)).sorted()
    == @wishes
      .filter(it => it.lot is none)
      .map(it => (copy it.id, not @can_sign_in(it.name)))
      .sorted()
  expect @planner.send(Server.batches.list()).size == @lots.size
  for at, lot in @lots {
    batch = @planner.send(Server.batches.one(lot.id))
    expect batch.summary.kilos == @kilos_in(at)
    expect answers_on(batch) == @shown_answers(at, is_for_mill: true)
    expect batch.places.all(place => place.move is none)
  }
}

// It lists every uncommitted request, and counts those that could be invited.
fn Mill.check_requests_screen(self) {
  tab = @planner.open_tab("/all-requests")
  waiting = @wishes.filter(wish => wish.lot is none)
  kilos = waiting.filter(wish => @can_sign_in(wish.name)).sum(wish => wish.kilos)
  expect tab.is_visible("{kilos} kg is wanted and not yet committed.")
  for name in Name.all {
    (rows, count) = (css("tbody tr", showing: name.name), waiting.count(wish => wish.name == name))
    expect tab.count(rows) == count
    expect tab.count(rows, showing: "Label disabled") == if @can_sign_in(name) { 0 } else { count }
  }

  tab.close()
}

fn answers_on(batch: batches.Batch) -> List<(Int, Int)> {
  batch.places.map(place => (Int(place.answer), place.kilos)).sorted()
}

// ## The tests

// Everyone has been invited to both shades, either of which two of them can fill.
const opening: List<Action> = [
  :ask(:arran, 2, :oat, true),
  :ask(:bute, 1, :ink, true),
  :ask(:cumbrae, 2, :ink, true),
  :invite(:oat, none),
  :invite(:ink, none),
]

fn expect_agreement(actions: [Action]) {
  play(() => {
    var mill = Mill()
    since = checkpoint()
    for action in opening { mill.act(action) }
    for action in actions {
      mill.act(action)
      mill.check_planner()

      // Opening a tab takes far longer than all the other checks.
      if action is :disable_or_enable(_) { mill.check_requests_screen() }
      for viewer in mill.active() {
        mill.check_board(viewer)
        mill.check_batches(viewer)
      }
    }

    emails = emails_since(since)
    expect not emails.is_empty()
    expect emails.all(email => not Name.all.any(name => email.contains(name.name)))
  })
}

type Actions = List<Action> where 12 <= it.size <= 24

test "the server agrees with a plain model, and gives no label away" (actions: Actions) {
  set_time_limit(5m)
  expect_agreement(actions)
}

test "it agrees through a season in which partners meet, and then ask again" {
  expect_agreement([
    :commit(:arran, :oat),
    :commit(:bute, :oat),
    :confirm(:oat),
    :decline(:cumbrae, :ink),
    :commit(:cumbrae, :ink),
    :ask(:arran, 3, :ink, false),
    :ask(:bute, 1, :oat, true),
    :invite(:ink, none),
    :everyone_commits(:ink),
    :pass_a_week,
    :call_off(:ink),
    :crash,
    :invite(:ink, :bute),
    :everyone_commits(:ink),
    :confirm(:ink),
  ])
}

test "it agrees through a season in which labels are disabled, before and after they commit" {
  expect_agreement([
    :commit(:arran, :oat),
    :disable_or_enable(:arran),
    :disable_or_enable(:bute),
    :commit(:bute, :oat),
    :invite(:oat, none),
    :call_off(:oat),
    :invite(:oat, :bute),
    :crash,
    :disable_or_enable(:arran),
    :invite(:oat, :bute),
    :invite(:oat, none),
    :everyone_commits(:oat),
    :disable_or_enable(:arran),
    :confirm(:oat),
    :disable_or_enable(:arran),
    :commit(:arran, :oat),
    :confirm(:oat),
    :disable_or_enable(:arran),
  ])
}

test "it agrees through a season that's planned, with changes between reading and sending" {
  expect_agreement([
    :send_plan,
    :call_off(:oat),
    :decline(:arran, :ink),
    :decline(:cumbrae, :ink),
    :open_plan(none),
    :commit(:cumbrae, :ink),
    :send_plan,
    :call_off(:ink),
    :ask(:arran, 3, :oat, true),
    :open_plan(none),
    :disable_or_enable(:bute),
    :send_plan,
    :disable_or_enable(:bute),
    :open_plan(:ink),
    :set_minimum(:oat, 2),
    :send_plan,
    :set_minimum(:oat, 1),
    :open_plan(none),
    :crash,
    :send_plan,
    :everyone_commits(:oat),
    :everyone_commits(:ink),
    :confirm(:ink),
  ])
}

test "it agrees through a season of moves, with changes between the question and the yes" {
  expect_agreement([
    :everyone_commits(:oat),
    :ask_to_move(:arran),
    :decline(:bute, :oat),
    :move(:arran),
    :ask_to_move(:arran),
    :decline(:arran, :ink),
    :ask(:arran, 3, :ink, true),
    :commit(:arran, :ink),
    :move(:arran),
    :pass_a_week,
    :move(:arran),
    :extend(:oat),
    :crash,
    :move(:arran),
    :extend(:ink),
    :ask_to_move(:cumbrae),
    :disable_or_enable(:cumbrae),
    :move(:cumbrae),
    :disable_or_enable(:cumbrae),
    :move(:cumbrae),
    :ask(:bute, 1, :oat, false),
    :move(:bute),
    :ask_to_move(:arran),
    :confirm(:oat),
    :move(:arran),
    :move(:cumbrae),
    :call_off(:ink),
  ])
}

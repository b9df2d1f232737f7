// The invitation form keeps its ticks while requests change, and has to tell the truth about them.
import test_tabs { BrowserTab, css, in_row }
import server/scenarios { TestClient, wait }
import ./batches
import ./board
import ./main { play }
import ./helpers/accounts { signed_in }
import ./helpers/labels { edit_request, Label }
import ./helpers/mill { invite_to, listed }

with scenarios, test_tabs

const notice = "This isn't the suggested group."
const tick_suggested = "Tick the suggested group"

fn box(name: Str) -> Text { "Invite {name} for Socks" }
fn listed_names(tab: BrowserTab) -> List<Text> { tab.texts(css(".shares .who strong")).sorted() }

fn ticked(tab: BrowserTab) -> List<Text> {
  listed_names(tab).filter(name => tab.is_checked(box(name)))
}

fn marked(tab: BrowserTab) -> List<Text> {
  listed_names(tab)
    .filter(name => tab.is_visible(in_row(name, css(".badge", text: "Has to compromise"))))
}

// Moss needs 25 kg. Di wants 10 kg of it, and Ann would take 20 kg though she prefers Oat.
data Moss { mill: TestClient, moss: Text, oat: Text, di: Label, ann: Label }

fn Moss.new() -> Moss {
  mill = signed_in("admin")
  (moss, oat) = (listed(mill, "Moss", 25), listed(mill, "Oat"))
  (di, ann) = (Label("di", "Socks", 10, moss, []), Label("ann", "Socks", 20, oat, [moss]))
  Moss { mill, moss, oat, di, ann }
}

fn Moss.invited(self) -> List<Text> {
  batch = copy @mill.send(Server.batches.list()).first() else return []
  places = @mill.send(Server.batches.one(batch.id)).places
  places.filter_map(place => copy place.who?.label).sorted()
}

// Flo posts 15 kg of Moss once the planner has filled in the form.
fn Moss.overtaken_form(self) -> BrowserTab {
  tab = @mill.open_tab("/vats/{@moss}")
  expect ticked(tab) == ["ann", "di"] and marked(tab) == ["ann"]
  expect not tab.is_visible(notice) and not tab.is_visible(tick_suggested)
  tab.type(css("textarea"), "£90 a kilo")
  tab.type("Time to answer", "Two weeks")
  _ = Label("flo", "Socks", 15, @moss, [])
  wait(3s)
  expect listed_names(tab) == ["ann", "di", "flo"]
  tab
}

test "a ticked compromise stays marked when a better group turns up, and can still be sent" {
  play(() => {
    scene = Moss()
    tab = scene.overtaken_form()
    expect ticked(tab) == ["ann", "di"] and marked(tab) == ["ann"] and tab.is_visible(notice)
    tab.click("Send invitations")
    expect scene.invited() == ["ann", "di"]
  })
}

test "ticking the suggested group sends nothing, and keeps the terms and the time to answer" {
  play(() => {
    scene = Moss()
    tab = scene.overtaken_form()
    tab.click(tick_suggested)
    expect scene.invited() == []
    expect ticked(tab) == ["di", "flo"] and tab.is_visible("25 kg chosen")
    expect marked(tab) == [] and not tab.is_visible(notice)

    tab.click(box("ann"))
    expect marked(tab) == ["ann"] and tab.is_visible(notice)
    tab.click(box("ann"))
    expect marked(tab) == [] and not tab.is_visible(notice)

    tab.click("Send invitations")
    expect scene.invited() == ["di", "flo"]
    expect tab.is_visible("£90 a kilo") and tab.has_text(css("aside"), "Mar 15, 2027")

    tab.click("Invite more")
    expect marked(tab) == [] and not tab.is_visible(notice)
    tab.click(box("ann"))
    expect marked(tab) == ["ann"] and not tab.is_visible(notice)
  })
}

test "nothing is sent if a ticked request becomes a compromise while the invitation is on its way" {
  play(() => {
    scene = Moss()
    tab = scene.overtaken_form()
    tab.set_network(:late_request(5s))
    tab.click("Send invitations")
    edit_request(scene.di.client, scene.di.request, details => {
      (details.favorite, details.alternatives) = (scene.oat, [scene.moss])
    })

    wait(15s)
    expect scene.invited() == []
    expect tab.is_visible("One of those requests now prefers another shade, so nothing was sent.")
    expect ticked(tab) == ["ann", "di"] and marked(tab) == ["ann", "di"]
    tab.click("Send invitations")
    expect scene.invited() == ["ann", "di"] and tab.is_visible("£90 a kilo")
  })
}

// ## Any clicks and any changes

type Name = ann | bo | di
type Liking = favorite | accepted | unwanted
type Weight = Int where 1 <= it <= 3
data Change { name: Name, weight: Weight, liking: Liking }
type Step = tick(Name) | take_suggestion | ask(Change)
type Steps = List<Step> where 4 <= it.size <= 10

data Wish {
  name: Text,
  label: Label,
  kilos: Int,
  liking: Liking = :accepted,
  is_ticked: Bool = false,
  is_invited: Bool = false,
}

fn names(wishes: [Wish]) -> List<Text> { wishes.map(wish => copy wish.name) }

fn Moss.suggested(self) -> List<Text> {
  group = @mill.send(Server.board.vat(@moss)).shares.filter(share => share.standing is :suggested)
  group.filter_map(share => copy share.who?.label).sorted()
}

fn Moss.take_step(self, tab: BrowserTab, edit wishes: List<Wish>, step: Step) {
  match step {
    :tick(name) => {
      edit wish = wishes[Int(name)]
      if wish.liking is :unwanted { return }
      tab.click(box(wish.name))
      wish.is_ticked = not wish.is_ticked
    }
    :take_suggestion => if tab.is_visible(tick_suggested) {
      tab.click(tick_suggested)
      for edit wish in wishes { wish.is_ticked = @suggested().has(wish.name) }
    }
    :ask(change) => {
      edit wish = wishes[Int(change.name)]
      (wish.kilos, wish.liking) = (10 * change.weight, change.liking)
      edit_request(wish.label.client, wish.label.request, details => {
        details.kilos = 10 * change.weight
        details.favorite = if change.liking is :favorite { @moss } else { @oat }
        details.alternatives = if change.liking is :accepted { [@moss] } else { [] }
      })

      wait(3s)
    }
  }
}

// `unseen` happens between the press and the invitation's arrival.
test "the form marks just the ticked compromises, and invites just those ticked, as marked" (
  steps: Steps,
  unseen: Change,
  is_first: Bool,
) {
  set_time_limit(5m)
  play(() => {
    scene = Moss()
    Moss { mill, moss, oat, di, ann } = scene

    // Zed keeps the vat fillable, and so the form open, whatever the others ask for.
    (bo, zed) = (Label("bo", "Socks", 10, oat, [moss]), Label("zed", "Socks", 25, oat, [moss]))
    if not is_first { _ = invite_to(mill, moss, [zed]) }

    var wishes: List<Wish> = [
      Wish { name: "ann", label: ann, kilos: 20 },
      Wish { name: "bo", label: bo, kilos: 10 },
      Wish { name: "di", label: di, kilos: 10, liking: :favorite, is_ticked: is_first },
      Wish { name: "zed", label: zed, kilos: 25, is_ticked: true, is_invited: not is_first },
    ]

    tab = mill.open_tab("/vats/{moss}")
    for step in steps {
      scene.take_step(tab, edit wishes, step)
      chosen = wishes.filter(wish => wish.is_ticked and wish.liking is not :unwanted)
      expect ticked(tab) == names(chosen)
      expect marked(tab) == names(chosen.filter(it => it.liking is :accepted and not it.is_invited))
      is_own_group = is_first and names(chosen) != scene.suggested()
      expect tab.is_visible(notice) == is_own_group
      expect tab.is_visible(tick_suggested) == is_own_group
    }

    send = if is_first { "Send invitations" } else { "Invite them too" }
    if tab.is_disabled(send) { return }
    (seen_ticked, seen_marked, already_invited) = (ticked(tab), marked(tab), scene.invited())
    tab.set_network(:late_request(5s))
    tab.click(send)
    scene.take_step(tab, edit wishes, :ask(unseen))
    wait(15s)

    group = wishes.filter(wish => seen_ticked.has(wish.name))
    may_be_sent = group.sum(wish => wish.kilos) >= 25 and group.all(wish => match wish.liking {
      :favorite => true
      :accepted => wish.is_invited or seen_marked.has(wish.name)
      :unwanted => false
    })

    expect scene.invited() == if may_be_sent { seen_ticked } else { already_invited }
  })
}

// The invitation form keeps its ticks while requests change, and has to tell the truth about them.
import test_tabs { BrowserTab, css, in_row }
import server/scenarios { TestClient, wait }
import ./account { signed_in }
import ./batches
import ./main { play }
import ./season { Label }
import ./shades { listed }

with scenarios, test_tabs

const notice = "This isn't the suggested group."
const tick_suggested = "Tick the suggested group"

fn box(name: Str) -> Text { "Invite {name} for Socks" }
fn listed_names(tab: BrowserTab) -> List<Text> { tab.texts(css(".shares .who strong")).sorted() }

fn ticked(tab: BrowserTab) -> List<Text> {
  listed_names(tab).filter(name => tab.is_checked(box(name)))
}

fn marked(tab: BrowserTab) -> List<Text> {
  listed_names(tab)
    .filter(name => tab.is_visible(in_row(name, css(".badge", text: "Has to compromise"))))
}

// Moss needs 25 kg. Di wants 10 kg of it, and Ann would take 20 kg though she prefers Oat.
data Moss { mill: TestClient, moss: Text, oat: Text, di: Label, ann: Label }

fn Moss.new() -> Moss {
  mill = signed_in("admin")
  (moss, oat) = (listed(mill, "Moss", 25), listed(mill, "Oat"))
  (di, ann) = (Label("di", "Socks", 10, moss, []), Label("ann", "Socks", 20, oat, [moss]))
  Moss { mill, moss, oat, di, ann }
}

fn Moss.batch(self) -> batches.Batch {
  @mill.send(Server.batches.one(@mill.send(Server.batches.list())[0].id))
}

fn Moss.invited(self) -> List<Text> {
  @batch().places.filter_map(place => copy place.who?.label).sorted()
}

// Flo posts 15 kg of Moss once the planner has filled in the form.
fn Moss.overtaken_form(self) -> BrowserTab {
  tab = @mill.open_tab("/vats/{@moss}")
  expect ticked(tab) == ["ann", "di"] and marked(tab) == ["ann"]
  expect not tab.is_visible(notice) and not tab.is_visible(tick_suggested)
  tab.type(css("textarea"), "£90 a kilo")
  tab.type("Time to answer", "Two weeks")
  _ = Label("flo", "Socks", 15, @moss, [])
  wait(3s)
  expect listed_names(tab) == ["ann", "di", "flo"]
  tab
}

test "a ticked compromise stays marked when a better group turns up, and can still be sent" {
  play(() => {
    scene = Moss()
    tab = scene.overtaken_form()
    expect ticked(tab) == ["ann", "di"] and marked(tab) == ["ann"] and tab.is_visible(notice)
    tab.click("Send invitations")
    expect scene.invited() == ["ann", "di"]
  })
}

test "ticking the suggested group sends nothing, and keeps the terms and the time to answer" {
  play(() => {
    scene = Moss()
    tab = scene.overtaken_form()
    tab.click(tick_suggested)
    expect scene.mill.send(Server.batches.list()).is_empty()
    expect ticked(tab) == ["di", "flo"] and tab.is_visible("25 kg chosen")
    expect marked(tab) == [] and not tab.is_visible(notice)

    tab.click(box("ann"))
    expect marked(tab) == ["ann"] and tab.is_visible(notice)
    tab.click(box("ann"))
    expect marked(tab) == [] and not tab.is_visible(notice)

    tab.click("Send invitations")
    expect scene.invited() == ["di", "flo"]
    expect tab.is_visible("£90 a kilo") and tab.has_text(css("aside"), "Mar 15, 2027")

    tab.click("Invite more")
    expect marked(tab) == [] and not tab.is_visible(notice)
    tab.click(box("ann"))
    expect marked(tab) == ["ann"] and not tab.is_visible(notice)
  })
}

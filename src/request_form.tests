// Plays generated clicks on the request form while the mill changes its shades. Whatever has
// happened, the form has to save just the choices that it shows.
import test_tabs { BrowserTab }
import server/scenarios { TestClient, wait }
import ./main { play }
import ./requests { Details }
import ./shades
import ./helpers/accounts { joined, signed_in }
import ./helpers/labels { edit_request, posted }
import ./helpers/mill { listed }

with scenarios, test_tabs

type Color = oat | ink | moss
type Step = tick(Color) | prefer(Color) | retire(Color) | offer_again(Color) | remove(Color)
type Steps = List<Step> where 4 <= it.size <= 10

fn accept_box(color: Color) -> Text { "Would accept {color.name}" }
fn favorite_button(color: Color) -> Text { "Favorite: {color.name}" }
fn is_on(tab: BrowserTab, target: Str) -> Bool { tab.is_visible(target) and tab.is_checked(target) }

fn click_if_offered(tab: BrowserTab, target: Str) {
  if tab.is_visible(target) and tab.is_enabled(target) { tab.click(target) }
}

// The mill may be refused, as when it removes a shade that a request names.
fn take_step(tab: BrowserTab, mill: TestClient, ids: [Text], step: Step) {
  match step {
    :tick(color) => click_if_offered(tab, accept_box(color))
    :prefer(color) => click_if_offered(tab, favorite_button(color))
    :retire(color) => _ = mill.post_call(Server.shades.set_retired(ids[Int(color)], true))
    :offer_again(color) => _ = mill.post_call(Server.shades.set_retired(ids[Int(color)], false))
    :remove(color) => _ = mill.post_call(Server.shades.remove(ids[Int(color)]))
  }

  wait(3s)
}

test "the request form saves the shades that it shows as chosen" (steps: Steps, is_new: Bool) {
  set_time_limit(5m)
  play(() => {
    (mill, ann) = (signed_in("admin"), joined("ann"))
    ids = Color.all.map(color => listed(mill, color.name))
    tab = ann.open_tab(
      if is_new { "/requests/new" } else { "/requests/{posted(ann, 5, ids[0])}/edit" }
    )
    tab.type("What's it for?", "Socks")
    tab.type("Kilos", "12")
    for step in steps { take_step(tab, mill, ids, step) }

    // A request needs a favorite, and this shade is always there to be one.
    rust = listed(mill, "rust")
    wait(3s)
    favorite = Color.all.first_where(color => is_on(tab, favorite_button(color)))
    if favorite is none { tab.click("Favorite: rust") }
    others = Color.all.filter(color => color != favorite and is_on(tab, accept_box(color)))

    tab.click(if is_new { "Post request" } else { "Save" })
    saved = ann.send(Server.requests.mine()).map(request => Details {
      ..request.details,
      alternatives: request.details.alternatives.sorted(),
    })

    expect saved == [
      Details {
        purpose: "Socks",
        kilos: 12,
        favorite: favorite.map(color => copy ids[Int(color)]) else rust,
        alternatives: others.map(color => copy ids[Int(color)]),
      },
    ]
  })
}

test "a new shade isn't taken for an edit, so an untouched form follows another device" {
  play(() => {
    (mill, ann) = (signed_in("admin"), joined("ann"))
    (oat, ink) = (listed(mill, "oat"), listed(mill, "ink"))
    id = posted(ann, 5, oat, [ink])
    tab = ann.open_tab("/requests/{id}/edit")
    moss = listed(mill, "moss")
    wait(3s)
    edit_request(ann, id, details => { details.alternatives = [moss] })
    wait(3s)
    tab.type("Kilos", "12")
    tab.click("Save")
    saved = ann.send(Server.requests.one(id)).details
    expect saved.kilos == 12 and saved.alternatives == [moss]
  })
}

// ## The limit of 30 other shades

const too_many = "Choose up to 30 other shades."

// Lists shades that are numbered from 1, and returns their ids.
fn numbered_shades(count: Int) -> List<Text> {
  mill = signed_in("admin")
  List.filled_by(count, at => listed(mill, "Shade {at + 1}"))
}

fn filled_in(label: TestClient, path: Str) -> BrowserTab {
  tab = label.open_tab(path)
  tab.type("What's it for?", "Socks")
  tab.type("Kilos", "12")
  tab
}

// Gives the favorite and the other shades of each of the label's requests, by their numbers.
fn saved_shades(label: TestClient, ids: [Text]) -> List<(Int, List<Int>)> {
  label.send(Server.requests.mine()).map(request => {
    Details { favorite, alternatives, .. } = request.details
    numbers = ([favorite] + alternatives).map(id => (ids.find(id) else panic("it's listed")) + 1)
    (numbers[0], numbers[1..].sorted())
  })
}

fn from_to(first: Int, last: Int) -> List<Int> {
  List.filled_by(last - first + 1, at => first + at)
}

test "a favorite that was ticked first isn't one of the 30, in posting or in editing" {
  play(() => {
    (ids, ann) = (numbered_shades(31), joined("ann"))
    tab = filled_in(ann, "/requests/new")
    for number in 1..=31 { tab.click("Would accept Shade {number}") }
    tab.click("Favorite: Shade 1")
    tab.click("Post request")
    expect saved_shades(ann, ids) == [(1, from_to(2, 31))]

    tab.click("Edit Socks")
    tab.click("Favorite: Shade 2")
    tab.click("Would accept Shade 1")
    tab.click("Save")
    expect saved_shades(ann, ids) == [(2, from_to(1, 1) + from_to(3, 31))]
  })
}

test "31 other shades are refused, and saved once one is unticked" {
  play(() => {
    (ids, ann) = (numbered_shades(32), joined("ann"))
    tab = filled_in(ann, "/requests/new")
    for number in 1..=32 { tab.click("Would accept Shade {number}") }
    tab.click("Favorite: Shade 1")
    tab.click("Post request")
    expect tab.is_visible(too_many) and saved_shades(ann, ids) == []

    tab.click("Would accept Shade 32")
    tab.click("Post request")
    expect saved_shades(ann, ids) == [(1, from_to(2, 31))]
  })
}

type Number = Int where 1 <= it <= 4
type Click = accept(Number) | favor(Number)
type Clicks = List<Click> where 3 <= it.size <= 8

// Shades 5 to 33 are always ticked, so the clicks leave from 29 to 32 others.
test "whatever was clicked first, the form saves a choice just if it has up to 30 other shades" (
  clicks: Clicks,
  is_new: Bool,
) {
  set_time_limit(5m)
  play(() => {
    (ids, ann) = (numbered_shades(33), joined("ann"))
    path: Text = if is_new {
      "/requests/new"
    } else {
      "/requests/{posted(ann, 5, ids[0], ids[4..])}/edit"
    }

    (tab, before) = (filled_in(ann, path), saved_shades(ann, ids))
    if is_new {
      tab.click("Favorite: Shade 1")
      for number in 5..=33 { tab.click("Would accept Shade {number}") }
    }

    var favorite = 1, accepted = Set.of(from_to(5, 33))
    for click in clicks {
      match click {
        :accept(number) => if number != favorite {
          tab.click("Would accept Shade {number}")
          if accepted.swap_remove(number) == false { accepted.add(number) }
        }
        :favor(number) => {
          tab.click("Favorite: Shade {number}")
          favorite = number
        }
      }
    }

    tab.click(if is_new { "Post request" } else { "Save" })
    others = from_to(1, 33).filter(number => accepted.has(number) and number != favorite)
    expect tab.is_visible(too_many) == (others.size > 30)
    expect saved_shades(ann, ids) == if others.size > 30 { before } else { [(favorite, others)] }
  })
}

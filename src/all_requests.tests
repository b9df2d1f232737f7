// The mill's Requests screen.
import test_tabs { BrowserTab, css, in_row }
import unicode
import server/scenarios { wait }
import ./main { play }
import ./people
import ./shades
import ./helpers/accounts { disable_label, id_of, signed_in }
import ./helpers/labels { Label }
import ./helpers/mill { listed }
import ./helpers/season { Season }

with scenarios, test_tabs

// The season's four labels, and Flo, who wants 9 kg of Moss for coats.
fn season_with_flo() -> Season {
  season = Season()
  _ = Label("flo", "Coats", 9, season.moss, [])
  season
}

// ## Searching

// Returns the labels of the rows that are listed.
fn search(tab: BrowserTab, words: Str) -> List<Text> {
  tab.type("Search", words)
  wait(1s)
  if tab.is_visible("No results") { [] } else { tab.texts(css("tbody td:first-child")) }
}

test "searching for a shade lists the requests that name it, even once it's retired" {
  play(() => {
    Season { mill, ink, .. } = season_with_flo()
    tab = mill.open_tab("/all-requests")
    expect search(tab, "moss") == ["bo", "di", "flo"]
    expect search(tab, "Oat") == ["ann", "bo", "di", "flo"]
    expect search(tab, "Ink") == ["ann", "cy", "di"]

    mill.send(Server.shades.set_retired(ink, true))
    wait(3s)
    expect tab.is_visible("Ink (retired)") and search(tab, "Ink") == ["ann", "cy", "di"]
    expect search(tab, "Rust") == [] and tab.is_visible("No results")
    expect search(tab, "Hats") == ["bo"]
  })
}

table Color | shown: Str {
  oat       | "Oat"
  green     | "Sea Green"
  ecru      | "Écru 2"
}

type Colors = List<Color> where it.size <= 3
data Wish { favorite: Color, others: Colors }
type Wishes = List<Wish> where 1 <= it.size <= 3

// These are whole words and parts of words, from each column and from none. "red" is in
// "(retired)", which is no part of a shade's name.
const searches = [
  "OAT", "green", "sea green", "écru", "2", "ree", "oat écru", "bo oat", "red", "75",
]

test "a search lists just the rows that show each of its words" (wishes: Wishes, retired: Color?) {
  set_time_limit(5m)
  play(() => {
    mill = signed_in("admin")
    ids = Color.all.map(color => listed(mill, color.shown))
    var rows = List<(Text, Text)>()
    for at, wish in wishes {
      (name, purpose, kilos) = [("ann", "Coats", 75), ("bo", "Hats", 5), ("cy", "Socks", 12)][at]
      Wish { favorite, others } = wish
      _ = Label(name, purpose, kilos, ids[Int(favorite)], others.map(it => copy ids[Int(it)]))
      shades_shown = Color.all.filter(it => it == favorite or others.has(it)).map(it => it.shown)
      rows.push((name, "{name} {purpose} {kilos} {shades_shown.join(" ")}"))
    }

    if retired is some(color) { mill.send(Server.shades.set_retired(ids[Int(color)], true)) }
    tab = mill.open_tab("/all-requests")
    for words in searches {
      found = rows.filter(((_, shown)) => {
        unicode.lower(words).split(' ').list().all(word => unicode.lower(shown).contains(word))
      })

      expect search(tab, words) == found.map(((name, _)) => copy name)
    }
  })
}

// ## Disabled labels

fn mark() -> Text { css(".badge", text: "Label disabled") }

fn says_wanted(tab: BrowserTab, kilos: Int) -> Bool {
  tab.is_visible("{kilos} kg is wanted and not yet committed.")
}

test "a disabled label's request is marked and isn't counted, and can still be removed" {
  play(() => {
    mill = season_with_flo().mill
    tab = mill.open_tab("/all-requests")
    expect says_wanted(tab, 69)

    disable_label(mill, "flo")
    wait(3s)
    expect says_wanted(tab, 60) and tab.count(css("tbody tr")) == 5
    expect tab.count(mark()) == 1 and tab.is_visible(in_row("Coats", mark()))

    mill.send(Server.people.enable(id_of(mill, "flo")))
    wait(3s)
    expect says_wanted(tab, 69) and tab.count(mark()) == 0

    disable_label(mill, "flo")
    wait(3s)
    tab.click("Remove Coats")
    tab.click("Remove request")
    expect says_wanted(tab, 60) and tab.count(css("tbody tr")) == 4
  })
}

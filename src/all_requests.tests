// The mill's Requests screen.
import test_tabs { BrowserTab, css }
import server/scenarios { wait }
import ./main { play }
import ./season { Label, Season }
import ./shades

with scenarios, test_tabs

// The season's four labels, and Flo, who wants 9 kg of Moss for coats.
fn season_with_flo() -> Season {
  season = Season()
  _ = Label("flo", "Coats", 9, season.moss, [])
  season
}

// Returns the labels of the rows that are listed.
fn search(tab: BrowserTab, words: Str) -> List<Text> {
  tab.type("Search", words)
  wait(1s)
  if tab.is_visible("No results") { [] } else { tab.texts(css("tbody td:first-child")) }
}

test "searching for a shade lists the requests that name it, even once it's retired" {
  play(() => {
    Season { mill, ink, .. } = season_with_flo()
    tab = mill.open_tab("/all-requests")
    expect search(tab, "moss") == ["bo", "di", "flo"]
    expect search(tab, "Oat") == ["ann", "bo", "di", "flo"]
    expect search(tab, "Ink") == ["ann", "cy", "di"]

    mill.send(Server.shades.set_retired(ink, true))
    wait(3s)
    expect tab.is_visible("Ink (retired)") and search(tab, "Ink") == ["ann", "cy", "di"]
    expect search(tab, "Rust") == [] and tab.is_visible("No results")
    expect search(tab, "Hats") == ["bo"]
  })
}

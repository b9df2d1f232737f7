// These run in Chromium, since the simulated browser has no layout.
import calls { Edit }
import test_tabs { css }
import server/scenarios { TestClient }
import ./main { play }
import ./shades
import ./helpers/accounts { joined, set_profile, signed_in }
import ./helpers/labels { Label, posted }
import ./helpers/mill { confirm_batch, invite_to, listed }
import ./helpers/season { Season }

with scenarios, test_tabs

test "a partner's contact details can be read to their end" {
  play(() => {
    season = Season()
    contact = "Ask for Morag: studio@arranknits.example or +44 1770 302 000, weekdays 9 to 5"
    _ = set_profile(season.ann.client, "Arran Knits", contact: contact)
    batch = season.fill_oat()
    confirm_batch(season.mill, batch)
    tab = season.bo.client.open_tab("/batches/{batch}")
    tab.resize(each(390, 1280), 800)
    expect tab.is_visible(contact) and not tab.overflows_horizontally(css(".who small"))
  })
}

// A web address is one long word, and a sentence is many short ones.
fn longest(piece: Str, size: Int) -> Text { piece.repeat(size).first_bytes(size) }

// A data table's cells are left out, since it sizes its own columns.
const words = "html, main :is(h1, h2, h3, p, small, strong, .shade-tag, .preference):not(td *)"

test "no screen cuts off the longest text that people can enter" {
  set_time_limit(2m)
  piece = each("w", "wool ")
  play(() => {
    (mill, ann, bo) = (signed_in("admin"), joined("ann"), joined("bo"))
    (oat, ink) =
      (listed(mill, longest("o{piece}", 40), 2), listed(mill, longest("i{piece}", 40), 2))
    for client in [ann, bo] {
      _ = set_profile(client, longest(piece, 100), contact: longest(piece, 200))
    }

    var paths: List<Text> = ["/", "/vats/{oat}", "/batches", "/shades", "/account"]
    for is_confirmed in [true, false] {
      labels = [ann, bo].map(client => Label {
        client,
        request: posted(client, 1, ink, [oat], longest(piece, 80)),
      })

      batch = invite_to(mill, oat, labels, terms: longest(piece, 500))
      paths.push("/batches/{batch}")
      if not is_confirmed { continue }
      for label in labels { label.commit(batch) }
      confirm_batch(mill, batch)
    }

    // The plan then has a vat with a compromise, and a request that's left over.
    wool = listed(mill, longest("w{piece}", 40), 2)
    for (kilos, others) in [(2, List.filled(1, wool)), (1, List<Text>())] {
      _ = posted(ann, kilos, ink, others, longest(piece, 80))
    }

    _ = mill.send(Server.shades.set_minimum(ink, Edit.of(2, 99)))
    expect cut_off(ann, paths + ["/requests", "/requests/new"])
        + cut_off(mill, paths + ["/all-requests", "/people", "/plan"])
      == []
  })
}

// Returns each screen on which some text doesn't fit, with the window's width.
fn cut_off(client: TestClient, paths: [Text]) -> List<(Text, Int)> {
  tab = client.open_tab("/")
  var found = List<(Text, Int)>()
  for path in paths {
    tab.visit(path)
    for width in [390, 1280] {
      tab.resize(width, 800)
      if tab.overflows_horizontally(css(words)) { found.push((path, width)) }
    }
  }

  found
}

test "the question before a move fits the longest shade name" {
  play(() => {
    season = Season()
    shade = listed(season.mill, longest("w", 40), 2)
    ann = Label { ..season.ann, request: posted(season.ann.client, 5_000, shade, [season.oat]) }
    (first, second) =
      (invite_to(season.mill, shade, [ann]), invite_to(season.mill, season.oat, [ann]))
    ann.commit(first)
    tab = ann.client.open_tab("/batches/{second}")
    tab.resize(each(390, 1280), 800)
    tab.click("Move 5,000 kg here")
    expect not tab.overflows_horizontally(css("html, dialog, dialog h2"))
  })
}

test "the mill's links fit in the bar at any width" {
  play(() => {
    mill = signed_in("admin")
    _ = set_profile(mill, longest("w", 100))
    tab = mill.open_tab("/plan")
    for width in [360, 768, 769, 820, 1151, 1152] {
      tab.resize(width, 800)
      expect not tab.overflows_horizontally(css("html, nav"))
    }
  })
}

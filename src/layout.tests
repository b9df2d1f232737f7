// These run in Chromium, since the simulated browser has no layout.
import calls { Edit }
import test_tabs { css }
import server/scenarios { TestClient }
import ./account { Profile }
import ./main { play }
import ./season { Season }

with scenarios, test_tabs

fn set_profile(client: TestClient, profile: Profile) {
  was = client.send(Server.account.my_profile())
  _ = client.send(Server.account.update_profile(Edit.of(was, profile)))
}

test "a partner's contact details can be read to their end" {
  play(() => {
    season = Season()
    contact = "Ask for Morag: studio@arranknits.example or +44 1770 302 000, weekdays 9 to 5"
    set_profile(season.ann.client, Profile { name: "Arran Knits", contact })
    batch = season.fill_oat()
    season.confirm(batch)
    tab = season.bo.client.open_tab("/batches/{batch}")
    tab.resize(each(390, 1280), 800)
    expect tab.is_visible(contact) and not tab.overflows_horizontally(css(".who small"))
  })
}

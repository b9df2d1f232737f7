// Follows README.md's first batch, in one tab, and by the same buttons.
import test_tabs { BrowserTab, css, open_tab }
import server/scenarios
import ./main { play }
import ./helpers/accounts { join_by_form, sign_in_by_form }

fn switch_to(tab: BrowserTab, name: Str) {
  tab.click("Sign out")
  sign_in_by_form(tab, name, "a-password")
}

test "an empty mill reaches a confirmed batch, whose labels meet" with scenarios, test_tabs {
  play(() => {
    tab = open_tab("/")
    sign_in_by_form(tab, "admin", "a-password")
    tab.click("Shades")
    for (name, minimum) in [("Oat", "30"), ("Moss", "40")] {
      tab.type("Name", name)
      tab.type("Minimum (kg)", minimum)
      tab.click("Add shade")
    }

    for (name, purpose, kilos) in [("Ann", "Scarves", 18), ("Bo", "Hats", 12)] {
      tab.click("Sign out")
      join_by_form(tab, name)
      tab.click("Post a request")
      tab.type("What's it for?", purpose)
      tab.type("Kilos", "{kilos}")
      tab.click(if name == "Ann" { "Favorite: Oat" } else { "Favorite: Moss" })
      if name == "Bo" { tab.click("Would accept Oat") }
      tab.click("Post request")
    }

    switch_to(tab, "admin")
    tab.click(css(".vat-card h3", text: "Oat"))
    expect tab.texts(css(".standing")) == ["", "Has to compromise"]
    tab.click("Send invitations")

    for (name, kilos) in [("ann", 18), ("bo", 12)] {
      switch_to(tab, name)
      for button in ["Open lot 1", "Commit {kilos} kg"] { tab.click(button) }
      expect tab.texts(css(".who strong")).sorted() == ["Another label", "You"]
    }

    switch_to(tab, "admin")
    for button in ["Open lot 1", "Confirm batch", "Confirm"] { tab.click(button) }

    for (name, partners) in [("ann", "You, Bo"), ("bo", "Ann, You")] {
      switch_to(tab, name)
      for link in ["Batches", "Oat, lot 1"] { tab.click(link) }
      expect tab.texts(css(".who strong")).join(", ") == partners
    }
  })
}

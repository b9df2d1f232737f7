import test_tabs { BrowserTab, css, open_tab }
import server/scenarios
import ./main { play }
import ./helpers/accounts { join_by_form, joined, signed_in }
import ./helpers/mill { listed }

with scenarios

fn add_by_form(tab: BrowserTab, name: Str, minimum: Str) {
  tab.type("Name", name)
  tab.type("Color", "#1f2a44")
  tab.type("Minimum (kg)", minimum)
  tab.click("Add shade")
}

test "a new mill has no shades" with test_tabs {
  play(() => {
    tab = open_tab("/shades")
    join_by_form(tab, "ann")
    expect tab.is_visible("The mill hasn't listed any shades yet.")
  })
}

test "a planner lists a shade, changes its minimum, retires it and removes it" with test_tabs {
  play(() => {
    tab = signed_in("admin").open_tab("/shades")
    add_by_form(tab, "Ink", "40")
    expect tab.is_visible("Ink") and tab.is_visible("40 kg")
    expect tab.attribute(css(".shade-tag"), "style")?.contains("rgb(31 42 68)") == true

    tab.click("Change Ink")
    tab.click("Change minimum")
    tab.type("New minimum (kg)", "25")
    tab.click("Save")
    expect tab.is_visible("25 kg")

    tab.click("Change Ink")
    tab.click("Retire")
    expect tab.is_visible("Ink (retired)")

    tab.click("Change Ink")
    tab.click("Remove")
    tab.click("Remove shade")
    expect tab.is_visible("The mill hasn't listed any shades yet.")
  })
}

test "a name that's taken, or a minimum of nothing, is explained" with test_tabs {
  play(() => {
    tab = signed_in("admin").open_tab("/shades")
    add_by_form(tab, "Écru", "40")
    add_by_form(tab, " écru", "40")
    expect tab.is_visible("There's already a shade with that name.")
    add_by_form(tab, "Oat", "0")
    expect tab.is_visible("Enter a whole number of kilos, from 1 to 5,000.")
  })
}

test "a designer can't change the shades" {
  play(() => {
    (oat, ann) = (listed(signed_in("admin"), "Oat"), joined("ann"))
    expect listed(ann, "Ink") fails e and e.kind is :forbidden
    expect ann.send(Server.shades.set_minimum(oat, Edit.of(30, 1))) fails e and e.kind is :forbidden
    expect ann.send(Server.shades.set_retired(oat, true)) fails e and e.kind is :forbidden
    expect ann.send(Server.shades.remove(oat)) fails e and e.kind is :forbidden
  })
}

test "a color is a hash and six hex digits" {
  expect HexColor.of("#A1b2c3") is not none
  expect HexColor.of(each("", "red", "#abc", "#-12345", "#12345g", "1234567")) is none
}

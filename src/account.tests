import test_tabs { open_tab }
import server/scenarios { anonymous, checkpoint }
import ./batches
import ./main { play }
import ./people
import ./helpers/accounts { joined, post_join, sign_in_by_form }
import ./helpers/emails { mailed_code }
import ./helpers/mill { confirm_batch }
import ./helpers/season { Season }

test "signing in takes the right password, which its owner can change" with scenarios, test_tabs {
  play(() => {
    (_, tab) = (joined("ann"), open_tab("/"))
    sign_in_by_form(tab, "ann", "a-wrong-one")
    expect tab.is_visible("Those details don't match an account.")
    sign_in_by_form(tab, "ann", "a-password")
    tab.visit("/account")
    tab.type("Current password", "a-password")
    tab.type("New password", "another-password")
    tab.click("Change password")
    expect tab.is_visible("Your password has been changed.")
  })
}

test "nobody joins without the code that was mailed to their address" with scenarios {
  play(() => {
    since = checkpoint()
    _ = post_join("ann", none)
    code = if anyone_may_join { mailed_code("ann", since) } else { "" }
    refusal = if anyone_may_join { "That code is wrong" } else { "You need an invitation" }
    expect post_join("bo", code).contains(refusal)
    expect anonymous().send(Server.account.sign_in("bo@example.com", "a-password")) fails _
  })
}

test "a label changes its name and contact details" with scenarios, test_tabs {
  play(() => {
    ann = joined("ann")
    tab = ann.open_tab("/account")
    tab.type("Name", "Arran Knits")
    tab.type("Contact details for partners", "studio@arran.example")
    tab.click("Save")
    expect ann.send(Server.account.my_profile())
      == Profile { name: "Arran Knits", contact: "studio@arran.example" }
  })
}

test "a label isn't told that the mill has its contact details, since it hasn't"
    with scenarios, test_tabs {
  play(() => {
    season = Season()
    tab = season.ann.client.open_tab("/account")
    tab.type("Contact details for partners", "01770 302000")
    tab.click("Save")
    batch = season.fill_oat()
    confirm_batch(season.mill, batch)
    expect not season.mill.post_call(Server.batches.one(batch)).contains("01770")
    expect not season.mill.post_call(Server.people.list()).contains("01770")
    expect tab.screen().contains("The mill sees your name, but not your contact details.")
  })
}

// The Plan screen.
import calls { Edit }
import test_tabs { BrowserTab, css }
import server/scenarios { checkpoint, wait }
import ./batches
import ./main { play }
import ./shades
import ./helpers/accounts { disable_label, invited, signed_in }
import ./helpers/emails { emails_since }
import ./helpers/labels { edit_request, Label, posted }
import ./helpers/mill { call_off_batch, invite_to, listed, lots }
import ./helpers/six_labels { SixLabels }

with scenarios, test_tabs

// The kilos planned, and the compromises.
fn totals(tab: BrowserTab) -> List<Text> { tab.texts(css(".stats dd")) }
fn left_over(tab: BrowserTab) -> List<Text> { tab.texts(css("tbody td:first-child")) }

fn vats(tab: BrowserTab) -> List<Text> {
  tab.texts(css("form h3")).map(name => {
    (weight, labels) = (
      tab.texts(css("[aria-label={name}] .weight")),
      tab.texts(css("[aria-label={name}] .who strong")),
    )
    Text("{name}, {weight.join("")}: {labels.join(" ")}")
  })
}

const both_vats: List<Text> = ["Moss, 30 of 25 kg: di ann", "Oat, 36 of 30 kg: bo cy ed"]
const no_vat = "No vat can be filled, so there's nothing to send."
const refusal = "Nothing was sent, since a request or a shade had changed. Check the fresh plan."
const may_not_be_best = "There are too many plans to try them all, so this may not be the best."

fn with_terms_typed(six: SixLabels) -> BrowserTab {
  tab = six.mill.open_tab("/plan")
  tab.type("Terms for Moss", "£90 a kilo")
  tab.type("Terms for Oat", "£85 a kilo")
  tab
}

const both_lots: List<Text> = ["1 Moss, £90 a kilo: ann di", "2 Oat, £85 a kilo: bo cy ed"]

test "the screen shows each vat, who compromises and who is left over" {
  play(() => {
    tab = SixLabels().mill.open_tab("/")
    tab.click("Plan")
    expect totals(tab) == ["66 of 75 kg", "2"] and vats(tab) == both_vats
    expect tab.texts(css(".shares .number")) == ["10 kg", "20 kg", "18 kg", "12 kg", "6 kg"]
    expect tab.texts(css(".preference .shade-tag")) == ["Oat", "Rust"]
    expect tab.count(css(".vat .layer")) == 5 and tab.count(css(".vat .layer.compromise")) == 2
    expect tab.texts(css("tbody td")) == ["flo", "Vests", "9", "Rust"]
    expect tab.is_visible("0 requests set aside, as yet to answer an invitation.")
    expect not tab.is_visible(may_not_be_best)
  })
}

test "a vat's requests are in its own screen's order, and each screen marks its own group" {
  play(() => {
    mill = signed_in("admin")
    (oat, moss) = (listed(mill, "Oat", 30), listed(mill, "Moss", 40))
    _ = Label("ann", "Socks", 5, oat, [])
    _ = Label("ed", "Socks", 3, moss, [oat])
    _ = Label("bo", "Socks", 10, oat, [])
    _ = Label("di", "Socks", 12, moss, [oat])
    _ = Label("cy", "Socks", 5, oat, [])
    names: List<Text> = ["bo", "ann", "cy", "di", "ed"]
    mark = "Has to compromise"

    tab = mill.open_tab("/vats/{oat}")
    expect tab.texts(css(".who strong")) == names and tab.is_visible("32 kg chosen")
    expect names.filter(name => not tab.is_checked("Invite {name} for Socks")) == ["ed"]
    expect tab.texts(css(".standing")) == ["", "", "", mark, ""]

    tab.click("Plan")
    expect vats(tab) == ["Oat, 35 of 30 kg: bo ann cy di ed"]
    expect tab.texts(css(".standing")) == ["", "", "", mark, mark]
  })
}

test "a label has no link to the plan, and sees none at its address" {
  play(() => {
    tab = SixLabels().ann.client.open_tab("/")
    expect tab.count(css("a[href='/plan']")) == 0
    tab.visit("/plan")
    expect tab.texts(css("main [role=alert]")) == ["You don't have permission to do that."]
    expect tab.count(css(".plan, main input")) == 0
  })
}

test "a new mill has nothing to send" {
  play(() => {
    tab = signed_in("admin").open_tab("/plan")
    expect totals(tab) == ["0 of 0 kg", "0"] and tab.is_visible(no_vat)
    expect tab.is_visible("No request is left over.")
  })
}

test "shades are left out and put back, and keep their terms" {
  play(() => {
    six = SixLabels()
    tab = with_terms_typed(six)
    tab.click("Plan with Moss")
    expect totals(tab) == ["56 of 75 kg", "1"] and left_over(tab) == ["di", "flo"]
    expect vats(tab) == ["Oat, 56 of 30 kg: ann bo cy ed"]
    expect tab.value("Terms for Oat") == "£85 a kilo"

    tab.click("Plan with Oat")
    expect totals(tab) == ["0 of 75 kg", "0"] and tab.is_visible(no_vat)
    expect not tab.is_visible("Send invitations") and not tab.screen().contains("You had typed")

    for name in ["Oat", "Moss"] { tab.click("Plan with {name}") }
    expect totals(tab) == ["66 of 75 kg", "2"] and vats(tab) == both_vats
    tab.click("Send invitations")
    expect lots(six.mill) == both_lots
  })
}

test "terms last through a look at another screen, until they're sent" {
  play(() => {
    six = SixLabels()
    tab = with_terms_typed(six)
    for link in ["Shades", "Plan", "Send invitations"] { tab.click(link) }
    expect lots(six.mill) == both_lots

    _ = posted(six.flo.client, 50, six.oat)
    oat_lot = copy six.mill.send(Server.batches.list())[0].id
    call_off_batch(six.mill, oat_lot)
    tab.click("Plan")
    expect tab.value("Terms for Oat") == ""
  })
}

test "a shade that was left out is back after a reload" {
  play(() => {
    tab = SixLabels().mill.open_tab("/plan")
    tab.click("Plan with Moss")
    tab.reload()
    expect tab.is_checked("Plan with Moss") and vats(tab) == both_vats
  })
}

test "a planner sends the plan once, and a second who has it open is refused" {
  play(() => {
    (six, (clerk, _)) = (SixLabels(), invited("clerk", :planner))
    (tab, second) = (with_terms_typed(six), clerk.open_tab("/plan"))
    edit_request(six.flo.client, six.flo.request, it => { it.kilos = 10 })
    tab.type("Time to answer", "Two weeks")
    tab.set_network(each(:ok, :lost_reply(1)))
    tab.click("Send invitations")
    wait(10s)
    expect tab.address() == "/batches" and tab.has_text(css("tbody"), "Mar 15, 2027")

    second.click("Send invitations")
    expect second.is_visible(refusal) and second.is_visible(no_vat) and left_over(second) == ["flo"]
    expect second.is_visible("5 requests set aside, as yet to answer an invitation.")
    expect lots(six.mill) == both_lots
  })
}

test "a plan that's out of date gives way to a fresh one, which keeps the terms" {
  play(() => {
    six = SixLabels()
    (tab, since) = (with_terms_typed(six), checkpoint())
    (kilos, fresh): (Text, List<Text>) = match each(1, 2, 3) {
      1 => {
        edit_request(six.bo.client, six.bo.request, it => { it.kilos = 19 })
        ("67 of 76 kg", ["Moss, 30 of 25 kg: di ann", "Oat, 37 of 30 kg: bo cy ed"])
      }
      2 => {
        disable_label(six.mill, "cy")
        ("44 of 63 kg", ["Oat, 44 of 30 kg: ann bo ed"])
      }
      else => {
        _ = six.mill.send(Server.shades.set_minimum(six.moss, Edit.of(25, 31)))
        ("56 of 75 kg", ["Oat, 56 of 30 kg: ann bo cy ed"])
      }
    }

    wait(each(0s, 1m))
    tab.click("Send invitations")
    expect tab.is_visible(refusal) and totals(tab)[0] == kilos and vats(tab) == fresh
    expect lots(six.mill) == [] and emails_since(since).is_empty()
    expect tab.value("Terms for Oat") == "£85 a kilo"

    tab.click("Send invitations")
    expect lots(six.mill).size == fresh.size
      and lots(six.mill).any(lot => lot.contains("Oat, £85 a kilo"))
  })
}

test "a new request changes neither the plan on the screen nor what's sent" {
  play(() => {
    six = SixLabels()
    tab = with_terms_typed(six)
    _ = posted(six.flo.client, 50, six.oat)
    wait(1m)
    expect vats(tab) == both_vats
    tab.click("Send invitations")
    expect lots(six.mill) == both_lots
  })
}

test "the plan is worked out again when the planner asks" {
  play(() => {
    six = SixLabels()
    batch = invite_to(six.mill, six.oat, [six.ann, six.bo, six.cy])
    tab = six.mill.open_tab("/plan")
    expect tab.is_visible(no_vat) and left_over(tab) == ["di", "ed", "flo"]
    expect tab.is_visible("3 requests set aside, as yet to answer an invitation.")

    six.ann.decline(batch)
    tab.click("Work it out again")
    expect totals(tab)[0] == "30 of 45 kg" and vats(tab) == ["Moss, 30 of 25 kg: di ann"]
    expect tab.is_visible("2 requests set aside, as yet to answer an invitation.")
  })
}

test "a plan can't be sent while it still has a shade that has been left out" {
  play(() => {
    tab = SixLabels().mill.open_tab("/plan")
    tab.set_network(:offline)
    tab.click("Plan with Moss")
    expect tab.is_disabled("Send invitations")
    wait(1m)
    expect tab.is_disabled("Send invitations") and tab.count(css("main .alert.danger")) == 1

    tab.set_network(:ok)
    tab.click("Work it out again")
    expect totals(tab)[0] == "56 of 75 kg" and not tab.is_disabled("Send invitations")
  })
}

test "terms may be blank, and ones that are too long stop every vat" {
  play(() => {
    six = SixLabels()
    tab = six.mill.open_tab("/plan")
    tab.type("Terms for Oat", "w".repeat(501))
    tab.click("Send invitations")
    expect tab.has_text(css("[aria-label=Oat]"), "Keep the terms to 500 characters.")
    expect lots(six.mill) == []

    tab.type("Terms for Oat", "Soon")
    tab.click("Send invitations")
    expect lots(six.mill) == ["1 Moss, : ann di", "2 Oat, Soon: bo cy ed"]
  })
}

test "a larger plan says that it may not be the best" {
  play(() => {
    six = SixLabels()
    for _ in 0..20 { _ = posted(six.flo.client, 2, six.moss, [six.rust]) }
    expect six.mill.open_tab("/plan").is_visible(may_not_be_best)
  })
}

// Something that was done with no reply, and then undone, can be done again from the same tab.
import test_server
import test_tabs { BrowserTab, css }
import server/scenarios { wait }
import ./company { Company }
import ./main { play }

with scenarios, test_tabs

fn lose_replies_to(tab: BrowserTab, press: fn()) {
  tab.set_network(:lost_reply(test_server.every_time))
  press()
  wait(1m)
  tab.set_network(:ok)
  wait(5s)
}

fn record_done(tab: BrowserTab) {
  tab.click("Record a fix for Fire door")
  tab.type("What was done?", "Done")
  tab.click("Record fix")
}

test "a fix that was recorded with no reply, and withdrawn, can be recorded again" {
  play(() => {
    firm = Company.with_two_faults()
    tab = firm.mo.open_tab("/sites/{firm.depot}")
    lose_replies_to(tab, () => record_done(tab))
    expect tab.texts(css(".fix .note")) == ["Done"]
    for control in ["Withdraw the fix for Fire door", "Withdraw"] { tab.click(control) }
    wait(1h)

    later = Clock.now()
    record_done(tab)
    expect tab.has_text(css("body"), "Recorded.")
    expect firm.fault(firm.door).fix is some(fix) and fix.note == "Done" and fix.claimed >= later
    expect firm.ivy.open_tab("/sites/{firm.depot}").is_visible("Start a recheck")
  })
}

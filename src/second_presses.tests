// Something that was done with no reply, and then undone, can be done again from the same tab.
import test_server
import test_tabs { BrowserTab, css }
import server/scenarios { wait }
import ./checklist
import ./fixes
import ./inspection
import ./main { play }
import ./people
import ./sites
import ./helpers/accounts { id_of, invited }
import ./helpers/company { Company }
import ./helpers/screens { start_visit, take_over }

with scenarios, test_tabs

fn lose_replies_to(tab: BrowserTab, press: fn()) {
  tab.set_network(:lost_reply(test_server.every_time))
  press()
  wait(1m)
  tab.set_network(:ok)
  wait(5s)
}

fn record_done(tab: BrowserTab) {
  tab.click("Record a fix for Fire door")
  tab.type("What was done?", "Done")
  tab.click("Record fix")
}

test "a fix that was recorded with no reply, and withdrawn, can be recorded again" {
  play(() => {
    firm = Company.with_two_faults()
    tab = firm.mo.open_tab("/sites/{firm.depot}")
    lose_replies_to(tab, () => record_done(tab))
    expect tab.texts(css(".fix .note")) == ["Done"]
    for control in ["Withdraw the fix for Fire door", "Withdraw"] { tab.click(control) }
    wait(1h)

    later = Clock.now()
    record_done(tab)
    expect tab.has_text(css("body"), "Recorded.")
    expect firm.fault(firm.door).fix is some(fix)
      and fix.note == "Done"
      and fix.claimed.ms() >= later.ms()
    expect firm.ivy.open_tab("/sites/{firm.depot}").is_visible("Start a recheck")
  })
}

test "a form that never heard of its fix, or of the withdrawal, doesn't say Recorded too soon" {
  play(() => {
    firm = Company.with_two_faults()
    tab = firm.mo.open_tab("/sites/{firm.depot}")
    lose_replies_to(tab, () => {
      record_done(tab)
      undo(:record_fix, firm)
    })

    tab.click("Record fix")
    expect tab.has_text(css("dialog"), "this one wasn't sent")
    expect not tab.screen().contains("Recorded.") and not is_done(:record_fix, firm)
    tab.click("Record fix")
    expect tab.screen().contains("Recorded.") and is_done(:record_fix, firm)
  })
}

test "a fix whose requests were lost is recorded by one more press" {
  play(() => {
    firm = Company.with_two_faults()
    tab = firm.mo.open_tab("/sites/{firm.depot}")
    tab.set_network(each(:offline, :lost_request(test_server.every_time)))
    record_done(tab)
    wait(1m)
    tab.set_network(:ok)
    wait(5s)
    expect not tab.screen().contains("Recorded.")
    tab.click("Record fix")
    expect tab.screen().contains("Recorded.") and is_done(:record_fix, firm)
  })
}

// What the app lets someone do, undo, and do again in just the same way.
type Deed = record_fix | start_visit | take_over | invite | change_role | disable | retire

fn open_for(deed: Deed, firm: Company) -> BrowserTab {
  match deed {
    :record_fix => firm.mo.open_tab("/sites/{firm.depot}")
    :start_visit => firm.ivy.open_tab("/sites/{firm.depot}")
    :take_over => {
      _ = firm.begin_visit(firm.depot, [])
      invited("ian", :inspector).0.open_tab("/sites/{firm.depot}/inspect")
    }
    :invite | :change_role | :disable => firm.admin.open_tab("/people")
    :retire => firm.admin.open_tab("/checklist")
  }
}

fn perform(deed: Deed, tab: BrowserTab) {
  match deed {
    :record_fix => record_done(tab)
    :start_visit => tab.click("Start a visit")
    :take_over => take_over(tab)
    :invite => {
      tab.click("Invite someone")
      tab.type("Their name", "pat")
      tab.type("Their email", "pat@example.com")
      tab.click("Invite")
    }
    :change_role => for control in ["Change mo@example.com", "Make inspector", "Change role"] {
      tab.click(control)
    }
    :disable => for control in ["Change mo@example.com", "Disable"] { tab.click(control) }
    :retire => tab.click("Retire Alarm")
  }
}

fn is_done(deed: Deed, firm: Company) -> Bool {
  depot = firm.admin.send(Server.sites.detail(firm.depot)).summary
  everyone = firm.admin.send(Server.people.list())
  match deed {
    :record_fix => depot.counts.claimed == 1
    :start_visit => depot.under_way?.inspector == "ivy"
    :take_over => depot.under_way?.inspector == "ian"
    :invite => everyone.any(it => it.name == "pat")
    :change_role => everyone.any(it => it.name == "mo" and it.role is :inspector)
    :disable => everyone.any(it => it.is_disabled)
    :retire => firm.admin.send(Server.checklist.list())[0].items[1].is_retired
  }
}

// This is done from another device.
fn undo(deed: Deed, firm: Company) {
  match deed {
    :record_fix => firm.mo.send(
      Server.fixes.withdraw(firm.depot, firm.door, firm.fault(firm.door).fix?.id else never)
    )
    :start_visit => firm.ivy.send(Server.inspection.discard(firm.begin_visit(firm.depot, [])))
    :take_over => firm.ivy.send(Server.inspection.take_over(firm.begin_visit(firm.depot, [])))
    :invite => firm.admin.send(Server.people.withdraw(id_of(firm.admin, "pat")))
    :change_role => firm.set_role(firm.mo_id, :manager)
    :disable => firm.admin.send(Server.people.set_disabled(firm.mo_id, false))
    :retire => firm.admin.send(Server.checklist.set_retired(firm.alarm, false))
  }
}

test "whatever was done and then undone is done again by the same press" {
  set_time_limit(5m)
  play(() => {
    (deed, is_answered) = (each(Deed.all), each(false, true))
    firm = Company.with_two_faults()
    tab = open_for(deed, firm)
    address = tab.address()
    if is_answered { perform(deed, tab) } else { lose_replies_to(tab, () => perform(deed, tab)) }
    expect is_done(deed, firm)
    if tab.is_visible("Cancel") { tab.click("Cancel") }
    if tab.address() != address { tab.back() }

    undo(deed, firm)
    wait(1m)
    expect not is_done(deed, firm)
    perform(deed, tab)
    expect is_done(deed, firm)
  })
}

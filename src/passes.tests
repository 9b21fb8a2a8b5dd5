// The passes that mustn't close a fault.
import test_tabs { BrowserTab, css }
import server/scenarios
import ./company { Company }
import ./inspection { seen_marks }
import ./inspection_page { try_to_finish }
import ./main { play }
import ./reports
import ./sites

with scenarios, test_tabs

const is_own_fix = "You claimed this fix, so only another inspector can pass it."

fn take_over(tab: BrowserTab) {
  for control in ["Take over", "Take it over"] { tab.click(control) }
}

fn flagged_lines(tab: BrowserTab) -> List<Text> { tab.texts(css(".line:has(.alert) h3")) }

test "a manager who is made an inspector can't pass their own fix, and a colleague can" {
  play(() => {
    firm = Company.with_new_hinge()
    fix_id = firm.fault(firm.door).fix?.id
    firm.set_role(firm.mo_id, :inspector)
    walk = firm.mo.send(Server.inspection.start(firm.depot))
    for shown_id in [fix_id, none] {
      expect firm.mo.send(Server.inspection.set_mark(firm.door, walk, :passed, shown_id)) fails e
        and e.message == is_own_fix
    }

    tab = firm.mo.open_tab("/sites/{firm.depot}/inspect")
    expect tab.is_disabled("Fire door: Passed") and tab.texts(css(".line .alert")) == [is_own_fix]
    if each(false, true) { tab.click("Fire door: Not seen") }
    tab.click("Alarm: Passed")
    try_to_finish(tab)
    door = firm.fault(firm.door)
    expect door.trail[1].mark == :not_seen and door.label is :new and door.fix?.note == "New hinge"

    firm.visit(firm.depot, [(firm.door, :passed)])
    entry = copy firm.mo.send(Server.reports.report(firm.depot, 3)).entries[0]
    expect entry.closed_fault and entry.fix?.note == "New hinge"
  })
}

test "they can fail their own fix, which is then a failed repair" {
  play(() => {
    firm = Company.with_new_hinge()
    firm.set_role(firm.mo_id, :inspector)
    tab = firm.mo.open_tab("/sites/{firm.depot}")
    for control in ["Start a visit", "Fire door: Failed"] { tab.click(control) }
    try_to_finish(tab)
    expect firm.fault(firm.door).is_failed_repair
  })
}

test "they can't finish a colleague's visit in which their fix is passed" {
  play(() => {
    firm = Company.with_new_hinge()
    walk = firm.begin_visit(firm.depot, [(firm.door, :passed), (firm.alarm, :passed)])
    firm.set_role(firm.mo_id, :inspector)
    tab = firm.mo.open_tab("/sites/{firm.depot}/inspect")
    take_over(tab)
    expect flagged_lines(tab) == ["Fire door"]
    try_to_finish(tab)
    expect tab.has_text(css("body"), "have another inspector take over: Fire door (Hall).")

    firm.ivy.send(Server.inspection.take_over(walk))
    firm.finish_visit(walk)
    expect firm.mo.send(Server.sites.detail(firm.depot)).faults.is_empty()
  })
}

test "that refusal names each item, even if its fix was claimed after the pass" {
  play(() => {
    firm = Company.with_new_hinge()
    firm.visit(firm.depot, [(firm.fridge, :failed)])
    walk = firm.begin_visit(firm.depot, [(firm.door, :passed), (firm.fridge, :passed)])
    firm.fix(firm.fridge, "New seal")
    firm.set_role(firm.mo_id, :inspector)
    firm.mo.send(Server.inspection.take_over(walk))
    expect firm.mo.send(Server.inspection.finish(walk, seen_marks(firm.mo, firm.depot))) fails e
      and e.message.ends_with(": Fire door (Hall), Fridge (Kitchen).")
  })
}

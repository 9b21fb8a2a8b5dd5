// Whatever the signal and the tab do, a visit ends with the marks that the inspector last tapped.
import test_tabs { BrowserTab, css, role }
import server/scenarios { wait }
import ../share/standing { Mark }
import ./main { play }
import ./reports
import ./sites
import ./helpers/accounts { invited }
import ./helpers/company { Company }
import ./helpers/screens { flagged_lines, has_warning, start_visit, take_over, try_to_finish }
import ./helpers/signal {
  Coverage, Sequel, reload_after_the_outage, set_coverage, switch_to, tab_after,
}

with scenarios, test_tabs

// If she `lingers`, the page has given up on this tap before its sequel, or her next tap.
data Tap {
  is_on_door: Bool,
  mark: Mark,
  coverage: Coverage,
  lingers: Bool,
  sequel: Sequel = :nothing,
}

test "a finished visit has each item's last tap, if she taps again where she's told to" (
  taps: [Tap; 4],
) {
  set_time_limit(5m)  // A second tab needs Chromium, which is slower.
  check_visit_after(taps)
}

test "a tap that the page takes for a repeat of an earlier one isn't counted as saved" {
  set_time_limit(2m)
  check_visit_after([
    Tap { is_on_door: false, mark: :passed, coverage: :loses_replies, lingers: false },
    Tap { is_on_door: false, mark: :passed, coverage: :loses_replies, lingers: true },
    Tap { is_on_door: false, mark: :failed, coverage: :no_signal, lingers: false },
    Tap { is_on_door: false, mark: :passed, coverage: :loses_replies, lingers: true },
  ])
}

test "a tap that wasn't saved is asked for again, whatever becomes of its page" {
  set_time_limit(2m)
  (lingers, sequel) = (each(true, false), each(Sequel.all))
  check_visit_after([
    Tap { is_on_door: true, mark: :passed, coverage: :good, lingers: false },
    Tap { is_on_door: true, mark: :not_seen, coverage: :no_signal, lingers, sequel },
  ])
}

fn check_visit_after(taps: [Tap]) {
  play(() => {
    firm = Company()
    var tab = start_visit(firm)
    tab.click("Fridge: Passed")
    var wanted = Map<Text, Mark>()
    wanted["Fridge"] = :passed
    for tap in taps {
      title = if tap.is_on_door { "Fire door" } else { "Alarm" }
      set_coverage(tab, tap.coverage)
      tab.click("{title}: {tap.mark.title}")
      wanted[title] = tap.mark
      if tap.lingers { wait(1m) }
      tab = tab_after(tap.sequel, firm, tab)
    }

    set_coverage(tab, :good)
    wait(1m)

    // For each tap that it never heard back about, the page may hold back one later press.
    for _ in 0..=taps.count(tap => tap.coverage is not :good) {
      for title in flagged_lines(tab) {
        tab.click("{title}: {(wanted.get(title) else panic("she never marked it")).title}")
      }
    }

    try_to_finish(tab)
    for entry in firm.mo.send(Server.reports.report(firm.depot, 1)).entries {
      expect entry.step.mark == (wanted.get(entry.title) else :not_seen)
    }
  })
}

// Ivy passes the door, loses her signal, and taps Failed.
fn take_back_a_pass(firm: Company) -> BrowserTab {
  tab = start_visit(firm)
  tab.click("Fire door: Passed")
  tab.set_network(:offline)
  tab.click("Fire door: Failed")
  tab
}

fn expect_held_up_by_the_door(firm: Company, tab: BrowserTab) {
  try_to_finish(tab)
  expect firm.mo.send(Server.sites.detail(firm.depot)).faults.size == 1
  expect flagged_lines(tab) == ["Fire door"]
  expect tab.texts(css(".line .alert"))
    == ["You chose “Failed”, but that isn't what's saved. Mark this item again."]
  expect tab.is_visible("1 mark isn't saved")
  expect tab.has_text(css("body"), "Mark these again: Fire door.")
}

test "a pass that was taken back doesn't close its fault after a reload, or in a new tab" {
  play(() => {
    firm = Company.with_new_hinge()
    var tab = take_back_a_pass(firm)
    if each(true, false) {
      reload_after_the_outage(tab)
    } else {
      wait(1s)
      tab.close()
      tab = firm.ivy.open_tab("/sites/{firm.depot}/inspect")
      tab.set_network(:ok)
    }

    expect_held_up_by_the_door(firm, tab)
    tab.click("Fire door: Failed")
    try_to_finish(tab)
    standing = firm.fault(firm.door).trail[1].standing
    expect standing.label == :lingering and standing.failed_repairs == 1
  })
}

test "a warning isn't shown to the next person in that browser, or in the next visit" {
  play(() => {
    (firm, _) = (Company.with_new_hinge(), invited("ian", :inspector))
    tab = take_back_a_pass(firm)
    reload_after_the_outage(tab)
    expect has_warning(tab)

    switch_to("ian", tab)
    take_over(tab)
    expect not has_warning(tab)
    for control in ["Discard", "Discard it"] { tab.click(control) }

    switch_to("ivy", tab)
    tab.click("Start a visit")
    expect not has_warning(tab)
  })
}

test "a tap that was saved as its tab closed needs no warning" {
  play(() => {
    firm = Company.with_new_hinge()
    tab = start_visit(firm)
    set_coverage(tab, :loses_replies)
    tab.click("Fire door: Failed")
    expect not has_warning(tab_after(:opens_a_new_tab, firm, tab))
  })
}

test "a warning shows in each of the browser's tabs, and a new mark in either clears it" {
  play(() => {
    firm = Company.with_new_hinge()
    first = take_back_a_pass(firm)
    wait(2m)
    second = tab_after(:opens_a_second_tab, firm, first)
    expect has_warning(first) and has_warning(second)
    second.click("Fire door: {each(Mark.all).title}")
    wait(5s)
    expect not has_warning(first) and not has_warning(second)
  })
}

test "a tap that one tab loses stops a finish that another was asking her to confirm" {
  play(() => {
    firm = Company.with_new_hinge()
    first = start_visit(firm)
    for control in ["Fire door: Passed", "Finish visit"] { first.click(control) }
    second = tab_after(:opens_a_second_tab, firm, first)
    second.set_network(:offline)
    second.click("Fire door: Failed")
    reload_after_the_outage(second)
    first.click("Finish")
    expect_held_up_by_the_door(firm, first)
  })
}

test "in a browser that can't store anything, a warning lasts as long as the page" {
  play(() => {
    firm = Company.with_new_hinge()
    tab = start_visit(firm)
    tab.set_storage_full(true)
    tab.click("Fire door: Passed")
    expect not tab.is_visible(role(:alert))
    tab.set_network(:offline)
    for control in ["Fire door: Failed", "Alarm: Passed"] { tab.click(control) }
    tab.hide()
    wait(2m)
    tab.show()
    tab.set_network(:ok)
    for control in ["Alarm: Passed", "Depot", "Open the visit"] { tab.click(control) }
    expect_held_up_by_the_door(firm, tab)
    tab.click("Fire door: Failed")
    try_to_finish(tab)
    expect firm.fault(firm.door).is_failed_repair
  })
}

test "a browser keeps a visit's taps while it's under way, and then lets them go" {
  play(() => {
    firm = Company.with_new_hinge()
    tab = take_back_a_pass(firm)
    reload_after_the_outage(tab)
    _ = firm.begin_visit(firm.mill, [])
    tab.visit("/sites/{firm.mill}/inspect")
    expect not has_warning(tab)
    tab.visit("/sites/{firm.depot}/inspect")
    expect has_warning(tab)

    ended = firm.begin_visit(firm.depot, [])
    firm.finish_visit(ended)  // She does this on another device.
    if each(true, false) { _ = firm.begin_visit(firm.depot, []) }
    expect tab.stored(:unsent, "last_taps")?.contains(ended.id) == true
    tab.visit("/sites/{firm.mill}/inspect")
    expect tab.stored(:unsent, "last_taps")?.contains(ended.id) == false
  })
}

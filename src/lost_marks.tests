// Whatever the signal and the tab do, a visit ends with the marks that the inspector last tapped.
import test_server
import test_tabs { BrowserTab, css, role }
import server/scenarios { wait }
import ../share/standing { Mark }
import ./main { play }
import ./repeats
import ./reports
import ./sites
import ./helpers/accounts { invited }
import ./helpers/company { Company }
import ./helpers/screens {
  bar, finish, flagged_lines, has_warning, start_visit, take_over, try_to_finish,
}
import ./helpers/signal {
  Coverage, Sequel, reload_after_the_outage, set_coverage, switch_to, tab_after, take_back_a_pass,
}

with scenarios, test_tabs

// If she `lingers`, the page has given up on this tap before its sequel, or her next tap.
data Tap {
  is_on_door: Bool,
  mark: Mark,
  coverage: Coverage,
  lingers: Bool,
  sequel: Sequel = :nothing,
}

test "a finished visit has each item's last tap, if she taps again where she's told to" (
  taps: [Tap; 4],
) {
  set_time_limit(5m)  // A second tab needs Chromium, which is slower.
  check_visit_after(taps)
}

test "a tap that the page takes for a repeat of an earlier one isn't counted as saved" {
  set_time_limit(2m)
  check_visit_after([
    Tap { is_on_door: false, mark: :passed, coverage: :loses_replies, lingers: false },
    Tap { is_on_door: false, mark: :passed, coverage: :loses_replies, lingers: true },
    Tap { is_on_door: false, mark: :failed, coverage: :no_signal, lingers: false },
    Tap { is_on_door: false, mark: :passed, coverage: :loses_replies, lingers: true },
  ])
}

test "a tap that wasn't saved is asked for again, whatever becomes of its page" {
  set_time_limit(2m)
  (lingers, sequel) = (each(true, false), each(Sequel.all))
  check_visit_after([
    Tap { is_on_door: true, mark: :passed, coverage: :good, lingers: false },
    Tap { is_on_door: true, mark: :not_seen, coverage: :no_signal, lingers, sequel },
  ])
}

fn check_visit_after(taps: [Tap]) {
  play(() => {
    firm = Company()
    var tab = start_visit(firm)
    tab.click("Fridge: Passed")
    var wanted = Map<Text, Mark>()
    wanted["Fridge"] = :passed
    for tap in taps {
      title = if tap.is_on_door { "Fire door" } else { "Alarm" }
      set_coverage(tab, tap.coverage)
      tab.click("{title}: {tap.mark.title}")
      wanted[title] = tap.mark
      if tap.lingers { wait(1m) }
      tab = tab_after(tap.sequel, firm, tab)
    }

    set_coverage(tab, :good)
    wait(1m)

    // For each tap that it never heard back about, the page may hold back one later press.
    for _ in 0..=taps.count(tap => tap.coverage is not :good) {
      for title in flagged_lines(tab) {
        tab.click("{title}: {(wanted.get(title) else panic("she never marked it")).title}")
      }
    }

    try_to_finish(tab)
    for entry in firm.mo.send(Server.reports.report(firm.depot, 1)).entries {
      expect entry.step.mark == (wanted.get(entry.title) else :not_seen)
    }
  })
}

fn expect_held_up_by_the_door(firm: Company, tab: BrowserTab) {
  try_to_finish(tab)
  expect firm.mo.send(Server.sites.detail(firm.depot)).faults.size == 1
  expect flagged_lines(tab) == ["Fire door"]
  expect tab.texts(css(".line .alert"))
    == ["You chose “Failed”, but that isn't what's saved. Mark this item again."]
  expect tab.is_visible("1 mark isn't saved")
  expect tab.has_text(css("body"), "Mark these again: Fire door.")
}

test "a fault isn't closed by a pass that the inspector took back while she had no signal" {
  play(() => {
    firm = Company()
    firm.visit(firm.depot, [(firm.door, :failed)])
    tab = start_visit(firm)
    tab.click("Fire door: Passed")
    tab.set_network(:offline)
    tab.click("Fire door: Failed")
    wait(1m)
    tab.set_network(:ok)
    wait(1m)

    try_to_finish(tab)
    expect firm.mo.send(Server.sites.detail(firm.depot)).faults.size == 1
    expect tab.is_visible("1 mark isn't saved")
    expect tab.texts(css(".line .alert"))
      == ["You chose “Failed”, but that isn't what's saved. Mark this item again."]
    expect tab.has_text(css("body"), "Mark these again: Fire door.")

    // She may change her mind once more.
    tab.click("Fire door: {each("Passed", "Failed")}")
    finish(tab)
    expect tab.address() == "/sites/{firm.depot}/visits/2"
  })
}

test "a pass that was taken back doesn't close its fault after a reload, or in a new tab" {
  play(() => {
    firm = Company.with_new_hinge()
    var tab = take_back_a_pass(firm)
    if each(true, false) {
      reload_after_the_outage(tab)
    } else {
      wait(1s)
      tab.close()
      tab = firm.ivy.open_tab("/sites/{firm.depot}/inspect")
      tab.set_network(:ok)
    }

    expect_held_up_by_the_door(firm, tab)
    tab.click("Fire door: Failed")
    try_to_finish(tab)
    standing = firm.fault(firm.door).trail[1].standing
    expect standing.label == :lingering and standing.failed_repairs == 1
  })
}

test "a warning isn't shown to the next person in that browser, or in the next visit" {
  play(() => {
    (firm, _) = (Company.with_new_hinge(), invited("ian", :inspector))
    tab = take_back_a_pass(firm)
    reload_after_the_outage(tab)
    expect has_warning(tab)

    switch_to("ian", tab)
    take_over(tab)
    expect not has_warning(tab)
    for control in ["Discard", "Discard it"] { tab.click(control) }

    switch_to("ivy", tab)
    tab.click("Start a visit")
    expect not has_warning(tab)
  })
}

test "a tap that was saved as its tab closed needs no warning" {
  play(() => {
    firm = Company.with_new_hinge()
    tab = start_visit(firm)
    set_coverage(tab, :loses_replies)
    tab.click("Fire door: Failed")
    expect not has_warning(tab_after(:opens_a_new_tab, firm, tab))
  })
}

test "a warning shows in each of the browser's tabs, and a new mark in either clears it" {
  play(() => {
    firm = Company.with_new_hinge()
    first = take_back_a_pass(firm)
    wait(2m)
    second = tab_after(:opens_a_second_tab, firm, first)
    expect has_warning(first) and has_warning(second)
    second.click("Fire door: {each(Mark.all).title}")
    wait(5s)
    expect not has_warning(first) and not has_warning(second)
  })
}

test "a tap that one tab loses stops a finish that another was asking her to confirm" {
  play(() => {
    firm = Company.with_new_hinge()
    first = start_visit(firm)
    for control in ["Fire door: Passed", "Finish visit"] { first.click(control) }
    second = tab_after(:opens_a_second_tab, firm, first)
    second.set_network(:offline)
    second.click("Fire door: Failed")
    reload_after_the_outage(second)
    first.click("Finish")
    expect_held_up_by_the_door(firm, first)
  })
}

test "in a browser that can't store anything, a warning lasts as long as the page" {
  play(() => {
    firm = Company.with_new_hinge()
    tab = start_visit(firm)
    tab.set_storage_full(true)
    tab.click("Fire door: Passed")
    expect not tab.is_visible(role(:alert))
    tab.set_network(:offline)
    for control in ["Fire door: Failed", "Alarm: Passed"] { tab.click(control) }
    tab.hide()
    wait(2m)
    tab.show()
    tab.set_network(:ok)
    for control in ["Alarm: Passed", "Depot", "Open the visit"] { tab.click(control) }
    expect_held_up_by_the_door(firm, tab)
    tab.click("Fire door: Failed")
    try_to_finish(tab)
    expect firm.fault(firm.door).is_failed_repair
  })
}

test "lost marks are asked for ahead of a lost rating, and each is counted and named" {
  play(() => {
    tab = start_visit(Company.with_two_faults())
    tab.click("Alarm: Failed")
    tab.set_network(:offline)
    for button in ["Fire door: Passed", "Fridge: Not seen", "Alarm: Minor"] { tab.click(button) }
    reload_after_the_outage(tab)
    expect flagged_lines(tab) == ["Fire door", "Alarm", "Fridge"]
    expect bar(tab) == ["2 marks aren't saved"]
    try_to_finish(tab)
    expect tab.is_visible("Not every mark is saved. Mark these again: Fire door and Fridge.")

    for button in ["Fire door: Passed", "Fridge: Not seen"] { tab.click(button) }
    expect bar(tab) == ["1 rating isn't saved"]
    try_to_finish(tab)
    expect tab.is_visible("Not every rating is saved. Rate these again: Alarm.")

    tab.click("Alarm: Minor")
    expect bar(tab) == ["Saved"]
    tab.click("Finish visit")
    expect tab.has_text(css("dialog"), "1 passed, 1 failed, 1 not seen.")
  })
}

// ## A second tap on the mark that's saved
// It can still matter, so it mustn't be lost unnoticed.

// Ivy fails the door on a visit or a recheck. Mo then claims a fix for it, and her line shows that.
fn fail_door_ahead_of_its_fix(firm: Company) -> BrowserTab {
  is_recheck = each(false, true)
  if is_recheck { firm.fix(firm.alarm, "New battery") }
  tab = firm.ivy.open_tab("/sites/{firm.depot}")
  tab.click(if is_recheck { "Start a recheck" } else { "Start a visit" })
  tab.click("Fire door: Failed")
  firm.fix(firm.door, "New hinge")
  wait(3s)
  expect tab.has_text(css(".line .alert"), "This fix came in after your mark.")
  tab
}

fn setbacks(firm: Company) -> Int {
  ranked = firm.mo.send(Server.repeats.by_site())
  ranked.sum(site => site.repeats.sum(it => it.standing.returns + it.standing.failed_repairs))
}

fn expect_failed_repair(firm: Company) {
  door = firm.fault(firm.door)
  expect door.label is :lingering and door.is_failed_repair and door.fix is none
  expect setbacks(firm) == 1
}

test "a lost tap that would have failed a repair holds up the visit, even after a reload" {
  play(() => {
    firm = Company.with_two_faults()
    tab = fail_door_ahead_of_its_fix(firm)
    tab.set_network(:offline)
    tab.click("Fire door: Failed")
    wait(1m)
    tab.set_network(:ok)
    for _ in 0..2 {
      expect bar(tab) == ["1 mark isn't saved"]
      expect tab.texts(css(".line .alert.danger"))
        == ["You chose “Failed”, but that isn't what's saved. Mark this item again."]
      try_to_finish(tab)
      expect tab.has_text(css("body"), "Mark these again: Fire door.")
      tab.reload()
    }

    tab.click("Fire door: Failed")
    try_to_finish(tab)
    expect_failed_repair(firm)
  })
}

test "with no second tap, the visit can be finished, and the fix goes on waiting" {
  play(() => {
    firm = Company.with_two_faults()
    try_to_finish(fail_door_ahead_of_its_fix(firm))
    door = firm.fault(firm.door)
    expect door.label is :lingering and not door.is_failed_repair and door.fix?.note == "New hinge"
  })
}

test "a second tap needs no warning if only its replies were lost" {
  play(() => {
    firm = Company.with_two_faults()
    tab = fail_door_ahead_of_its_fix(firm)
    set_coverage(tab, :loses_replies)
    tab.click("Fire door: Failed")
    wait(1m)
    tab.set_network(:ok)
    tab.reload()
    expect tab.count(css(".line .alert")) == 0 and bar(tab) == ["Saved"]
    try_to_finish(tab)
    expect_failed_repair(firm)
  })
}

// What happens between her two taps. After `six_days`, two more pass before she finishes.
type Meanwhile = nothing | fix_is_claimed | six_days | eight_days

test "whatever a second tap would change, the bar only says Saved if finishing honors it" {
  set_time_limit(10m)
  play(() => {
    (mark, meanwhile, coverage) = (each(Mark.all), each(Meanwhile.all), each(Coverage.all))
    firm = Company.with_two_faults()
    var tab = start_visit(firm)
    for button in ["Fridge: Passed", "Fire door: {mark.title}"] { tab.click(button) }
    match meanwhile {
      :nothing => {}
      :fix_is_claimed => firm.fix(firm.door, "New hinge")
      :six_days => tab = reopened(firm, tab, after: 144h)
      :eight_days => tab = reopened(firm, tab, after: 192h)
    }

    wait(5s)
    set_coverage(tab, coverage)
    tab.click("Fire door: {mark.title}")
    wait(1m)
    set_coverage(tab, :good)
    tab = reopened(firm, tab, after: if meanwhile is :six_days { 48h } else { 1s })

    // She's only asked again if the tap never arrived, and would have changed something.
    fails_a_repair = mark is :failed and meanwhile is :fix_is_claimed
    if bar(tab) != ["Saved"] {
      renews_a_pass = mark is :passed and meanwhile is :six_days | :eight_days
      expect coverage is :no_signal and (fails_a_repair or renews_a_pass)
      expect tab.texts(css(".line:has(.alert.danger) h3")) == ["Fire door"]
      tab.click("Fire door: {mark.title}")
    }

    try_to_finish(tab)
    door = firm.mo.send(Server.reports.report(firm.depot, 2)).entries[0].step
    expect door.mark == mark and door.standing.failed_repairs == if fails_a_repair { 1 } else { 0 }
  })
}

fn reopened(firm: Company, tab: BrowserTab, after: Duration) -> BrowserTab {
  tab.close()
  wait(after)
  firm.ivy.open_tab("/sites/{firm.depot}/inspect")
}

test "a finish that's asked for behind a second tap has its failed repair, or else is refused" {
  set_time_limit(5m)
  play(() => {
    firm = Company.with_two_faults()
    tab = fail_door_ahead_of_its_fix(firm)
    tab.set_network(each(:offline, :lost_request(test_server.every_time)))
    tab.click("Fire door: Failed")
    wait(25s)
    try_to_finish(tab)

    // The page gives up on the tap 30 seconds after it.
    wait(each(2s, 7s, 12s, 20s, 1m))
    tab.set_network(:ok)
    wait(1m)
    if tab.address().ends_with("/inspect") {
      tab.click("Fire door: Failed")
      try_to_finish(tab)
    }

    expect_failed_repair(firm)
  })
}

test "a finish goes ahead once a slow tap has arrived" {
  play(() => {
    firm = Company.with_two_faults()
    tab = fail_door_ahead_of_its_fix(firm)
    tab.set_network(each(:late_request(1s), :late_reply(1s), :lost_request(2)))
    for button in ["Fire door: Failed", "Alarm: Not seen"] { tab.click(button) }
    try_to_finish(tab)
    wait(20s)
    expect_failed_repair(firm)
  })
}

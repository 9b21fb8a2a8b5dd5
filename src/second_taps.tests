// A tap that repeats an item's saved mark can still matter, so it mustn't be lost unnoticed.
import test_server
import test_tabs { BrowserTab, css }
import server/scenarios { wait }
import ../share/standing { Mark }
import ./main { play }
import ./repeats
import ./reports
import ./helpers/company { Company }
import ./helpers/screens { bar, start_visit, try_to_finish }
import ./helpers/signal { Coverage, set_coverage }

with scenarios, test_tabs

// Ivy fails the door on a visit or a recheck. Mo then claims a fix for it, and her line shows that.
fn fail_door_ahead_of_its_fix(firm: Company) -> BrowserTab {
  is_recheck = each(false, true)
  if is_recheck { firm.fix(firm.alarm, "New battery") }
  tab = firm.ivy.open_tab("/sites/{firm.depot}")
  tab.click(if is_recheck { "Start a recheck" } else { "Start a visit" })
  tab.click("Fire door: Failed")
  firm.fix(firm.door, "New hinge")
  wait(3s)
  expect tab.has_text(css(".line .alert"), "This fix came in after your mark.")
  tab
}

fn setbacks(firm: Company) -> Int {
  ranked = firm.mo.send(Server.repeats.by_site())
  ranked.sum(site => site.repeats.sum(it => it.standing.returns + it.standing.failed_repairs))
}

fn expect_failed_repair(firm: Company) {
  door = firm.fault(firm.door)
  expect door.label is :lingering and door.is_failed_repair and door.fix is none
  expect setbacks(firm) == 1
}

test "a lost tap that would have failed a repair holds up the visit, even after a reload" {
  play(() => {
    firm = Company.with_two_faults()
    tab = fail_door_ahead_of_its_fix(firm)
    tab.set_network(:offline)
    tab.click("Fire door: Failed")
    wait(1m)
    tab.set_network(:ok)
    for _ in 0..2 {
      expect bar(tab) == ["1 mark isn't saved"]
      expect tab.texts(css(".line .alert.danger"))
        == ["You chose “Failed”, but that isn't what's saved. Mark this item again."]
      try_to_finish(tab)
      expect tab.has_text(css("body"), "Mark these again: Fire door.")
      tab.reload()
    }

    tab.click("Fire door: Failed")
    try_to_finish(tab)
    expect_failed_repair(firm)
  })
}

test "with no second tap, the visit can be finished, and the fix goes on waiting" {
  play(() => {
    firm = Company.with_two_faults()
    try_to_finish(fail_door_ahead_of_its_fix(firm))
    door = firm.fault(firm.door)
    expect door.label is :lingering and not door.is_failed_repair and door.fix?.note == "New hinge"
  })
}

test "a second tap needs no warning if only its replies were lost" {
  play(() => {
    firm = Company.with_two_faults()
    tab = fail_door_ahead_of_its_fix(firm)
    set_coverage(tab, :loses_replies)
    tab.click("Fire door: Failed")
    wait(1m)
    tab.set_network(:ok)
    tab.reload()
    expect tab.count(css(".line .alert")) == 0 and bar(tab) == ["Saved"]
    try_to_finish(tab)
    expect_failed_repair(firm)
  })
}

// What happens between her two taps. After `six_days`, two more pass before she finishes.
type Meanwhile = nothing | fix_is_claimed | six_days | eight_days

test "whatever a second tap would change, the bar only says Saved if finishing honors it" {
  set_time_limit(10m)
  play(() => {
    (mark, meanwhile, coverage) = (each(Mark.all), each(Meanwhile.all), each(Coverage.all))
    firm = Company.with_two_faults()
    var tab = start_visit(firm)
    for button in ["Fridge: Passed", "Fire door: {mark.title}"] { tab.click(button) }
    match meanwhile {
      :nothing => {}
      :fix_is_claimed => firm.fix(firm.door, "New hinge")
      :six_days => tab = reopened(firm, tab, after: 144h)
      :eight_days => tab = reopened(firm, tab, after: 192h)
    }

    wait(5s)
    set_coverage(tab, coverage)
    tab.click("Fire door: {mark.title}")
    wait(1m)
    set_coverage(tab, :good)
    tab = reopened(firm, tab, after: if meanwhile is :six_days { 48h } else { 1s })

    // She's only asked again if the tap never arrived, and would have changed something.
    fails_a_repair = mark is :failed and meanwhile is :fix_is_claimed
    if bar(tab) != ["Saved"] {
      renews_a_pass = mark is :passed and meanwhile is :six_days | :eight_days
      expect coverage is :no_signal and (fails_a_repair or renews_a_pass)
      expect tab.texts(css(".line:has(.alert.danger) h3")) == ["Fire door"]
      tab.click("Fire door: {mark.title}")
    }

    try_to_finish(tab)
    door = firm.mo.send(Server.reports.report(firm.depot, 2)).entries[0].step
    expect door.mark == mark and door.standing.failed_repairs == if fails_a_repair { 1 } else { 0 }
  })
}

fn reopened(firm: Company, tab: BrowserTab, after: Duration) -> BrowserTab {
  tab.close()
  wait(after)
  firm.ivy.open_tab("/sites/{firm.depot}/inspect")
}

test "a finish that's asked for behind a second tap has its failed repair, or else is refused" {
  set_time_limit(5m)
  play(() => {
    firm = Company.with_two_faults()
    tab = fail_door_ahead_of_its_fix(firm)
    tab.set_network(each(:offline, :lost_request(test_server.every_time)))
    tab.click("Fire door: Failed")
    wait(25s)
    try_to_finish(tab)

    // The page gives up on the tap 30 seconds after it.
    wait(each(2s, 7s, 12s, 20s, 1m))
    tab.set_network(:ok)
    wait(1m)
    if tab.address().ends_with("/inspect") {
      tab.click("Fire door: Failed")
      try_to_finish(tab)
    }

    expect_failed_repair(firm)
  })
}

test "a finish goes ahead once a slow tap has arrived" {
  play(() => {
    firm = Company.with_two_faults()
    tab = fail_door_ahead_of_its_fix(firm)
    tab.set_network(each(:late_request(1s), :late_reply(1s), :lost_request(2)))
    for button in ["Fire door: Failed", "Alarm: Not seen"] { tab.click(button) }
    try_to_finish(tab)
    wait(20s)
    expect_failed_repair(firm)
  })
}

test "a lost tap that the last release stored in a browser is still asked for" {
  play(() => {
    firm = Company.with_two_faults()
    walk = firm.begin_visit(firm.depot, [(firm.door, :passed)])
    tab = firm.ivy.open_tab("/sites/{firm.depot}/inspect")
    line_key = "{firm.depot}/{walk.id}/{firm.door}"
    tab.store(:unsent, "last_taps", "\{\"marks\":\{\"{line_key}\":\"failed\"},\"ratings\":\{}}")
    tab.reload()
    expect bar(tab) == ["1 mark isn't saved"]
  })
}

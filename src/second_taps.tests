// A tap that repeats an item's saved mark can still matter, so it mustn't be lost unnoticed.
import test_tabs { BrowserTab, css }
import server/scenarios { wait }
import ./company { Company }
import ./inspection_page { try_to_finish }
import ./main { play }
import ./marks_page { set_coverage }
import ./repeats

with scenarios, test_tabs

// Ivy fails the door on a visit or a recheck. Mo then claims a fix for it, and her line shows that.
fn fail_door_ahead_of_its_fix(firm: Company) -> BrowserTab {
  is_recheck = each(false, true)
  if is_recheck { firm.fix(firm.alarm, "New battery") }
  tab = firm.ivy.open_tab("/sites/{firm.depot}")
  tab.click(if is_recheck { "Start a recheck" } else { "Start a visit" })
  tab.click("Fire door: Failed")
  firm.fix(firm.door, "New hinge")
  wait(3s)
  expect tab.has_text(css(".line .alert"), "This fix came in after your mark.")
  tab
}

fn bar(tab: BrowserTab) -> List<Text> { tab.texts(css(".finish-bar small")) }

fn setbacks(firm: Company) -> Int {
  ranked = firm.mo.send(Server.repeats.by_site())
  ranked.sum(site => site.repeats.sum(it => it.standing.returns + it.standing.failed_repairs))
}

fn expect_failed_repair(firm: Company) {
  door = firm.fault(firm.door)
  expect door.label is :lingering and door.is_failed_repair and door.fix is none
  expect setbacks(firm) == 1
}

test "a lost tap that would have failed a repair holds up the visit, even after a reload" {
  play(() => {
    firm = Company.with_two_faults()
    tab = fail_door_ahead_of_its_fix(firm)
    tab.set_network(:offline)
    tab.click("Fire door: Failed")
    wait(1m)
    tab.set_network(:ok)
    for _ in 0..2 {
      expect bar(tab) == ["1 mark isn't saved"]
      expect tab.texts(css(".line .alert.danger"))
        == ["You chose “Failed”, but that isn't what's saved. Mark this item again."]
      try_to_finish(tab)
      expect tab.has_text(css("body"), "Mark these again: Fire door.")
      tab.reload()
    }

    tab.click("Fire door: Failed")
    try_to_finish(tab)
    expect_failed_repair(firm)
  })
}

test "with no second tap, the visit can be finished, and the fix goes on waiting" {
  play(() => {
    firm = Company.with_two_faults()
    try_to_finish(fail_door_ahead_of_its_fix(firm))
    door = firm.fault(firm.door)
    expect door.label is :lingering and not door.is_failed_repair and door.fix?.note == "New hinge"
  })
}

test "a second tap needs no warning if only its replies were lost" {
  play(() => {
    firm = Company.with_two_faults()
    tab = fail_door_ahead_of_its_fix(firm)
    set_coverage(tab, :loses_replies)
    tab.click("Fire door: Failed")
    wait(1m)
    tab.set_network(:ok)
    tab.reload()
    expect tab.count(css(".line .alert")) == 0 and bar(tab) == ["Saved"]
    try_to_finish(tab)
    expect_failed_repair(firm)
  })
}

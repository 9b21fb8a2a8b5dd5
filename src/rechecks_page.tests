// A recheck, as it's started, made and read on the page.
import test_tabs { BrowserTab, css }
import server/scenarios { kill, start, wait }
import ../share/visit_kind { VisitKind }
import ./fixes
import ./main { play }
import ./helpers/accounts { invited }
import ./helpers/company { Company }
import ./helpers/screens { finish, take_over }

with scenarios, test_tabs

const buttons = css("main header button")
const status = css("main .status")

fn ivys_depot_tab(firm: Company) -> BrowserTab { firm.ivy.open_tab("/sites/{firm.depot}") }

// The tab hears of no changes until its network is set to `:ok`.
fn fall_behind(tab: BrowserTab) {
  tab.set_network(:offline)
  wait(5s)
}

test "an inspector rechecks the claimed fixes, and the site's status says so" {
  play(() => {
    firm = Company.with_two_fixes()
    tab = ivys_depot_tab(firm)
    tab.click("Start a recheck")
    expect tab.texts(css("main :is(h1, h2, h3)"))
      == ["Visit 2 (recheck)", "Claimed fixes to check first", "Fire door", "Alarm"]
    expect not tab.screen().contains("off the site's checklist")
    mo = firm.mo.open_tab("/")
    expect mo.texts(status) == ["ivy has started a recheck"]

    tab.click("Fire door: Passed")
    tab.click("Alarm: Passed")
    expect tab.is_visible("2 of 2 marked")
    finish(tab, :recheck)
    expect tab.is_visible("2 passed, 0 failed, 0 not seen")
    tab.click("Depot")
    expect tab.is_visible("No faults are open here.")
    expect tab.texts(status) == ["Next visit by Mar 31, 2027"]
  })
}

test "a recheck is called one in the list of visits, its report and an item's history" {
  play(() => {
    firm = Company.with_two_fixes()
    firm.recheck([(firm.door, :passed), (firm.alarm, :passed)])
    firm.visit(firm.depot, [(firm.door, :failed)])
    tab = firm.mo.open_tab("/sites/{firm.depot}?show=visits")
    expect tab.texts(css(".row-link")) == ["Visit 3", "Visit 2 (recheck)", "Visit 1"]

    tab.click("Visit 2 (recheck)")
    expect tab.title() == "Visit 2 (recheck) to Depot"
    expect tab.texts(css("h1, .entries strong")) == ["Visit 2 (recheck)", "Fire door", "Alarm"]

    tab.visit("/sites/{firm.depot}/items/{firm.door}")
    expect tab.texts(css(".entries a")) == ["Visit 3", "Visit 2 (recheck)", "Visit 1"]
    expect tab.name_of(css(".entries .square.passed")) == "Visit 2 (recheck), Mar 3, 2027: Passed"

    tab.visit("/sites/{firm.depot}/items/{firm.fridge}")
    expect tab.texts(css(".entries a")) == ["Visit 3", "Visit 1"]
    tab.visit("/sites/{firm.depot}?show=history")
    expect tab.name_of(css("table .unlisted")) == "Visit 2 (recheck), Mar 3, 2027: Not listed"
  })
}

test "a recheck is only offered to an inspector, while a fix is waiting and no visit is under way" {
  play(() => {
    firm = Company.with_two_faults()
    tab = ivys_depot_tab(firm)
    expect tab.texts(buttons) == ["Start a visit"]
    firm.fix(firm.door, "New hinge")
    wait(3s)
    expect tab.texts(buttons) == ["Start a visit", "Start a recheck"]
    for other in [copy firm.mo, copy firm.admin] {
      expect other.open_tab("/sites/{firm.depot}").texts(buttons).is_empty()
    }

    (kind, opener) = each((VisitKind.full, "Open the visit"), (:recheck, "Open the recheck"))
    _ = firm.begin_visit(firm.depot, [], kind: kind)
    wait(3s)
    expect tab.texts(buttons) == [opener]
  })
}

test "a recheck is refused from a screen that still shows fixes that were withdrawn" {
  play(() => {
    firm = Company.with_two_fixes()
    tab = ivys_depot_tab(firm)
    fall_behind(tab)
    for item_id in [firm.door, firm.alarm] {
      firm.mo.send(Server.fixes.withdraw(firm.depot, item_id, firm.fault(item_id).fix?.id else ""))
    }

    tab.click("Start a recheck")
    tab.set_network(:ok)
    wait(20s)
    expect tab.has_text(css("body"), "No fix is waiting here")
    expect tab.texts(buttons) == ["Start a visit"]
    expect tab.texts(status) == ["Next visit by Mar 31, 2027"]
  })
}

test "a colleague who asks for a visit gets the recheck, which outlasts a takeover and a restart" {
  play(() => {
    firm = Company.with_two_fixes()
    ian = invited("ian", :inspector).0.open_tab("/sites/{firm.depot}")
    fall_behind(ian)
    _ = firm.begin_visit(firm.depot, [], kind: :recheck)
    withdrawing =
      Server.fixes.withdraw(firm.depot, firm.door, firm.fault(firm.door).fix?.id else "")
    expect firm.mo.send(withdrawing) fails e and e.message.contains("while a visit is under way")

    ian.click("Start a visit")
    ian.set_network(:ok)
    wait(20s)
    expect ian.is_visible("ivy is making this recheck.")
    take_over(ian)
    kill()
    start([])
    ian.reload()
    expect ian.texts(css("main :is(h1, h3)")) == ["Visit 2 (recheck)", "Fire door", "Alarm"]
    ian.click("Fire door: Passed")
    finish(ian, :recheck)

    expect ian.texts(css("h1")) == ["Visit 2 (recheck)"] and ian.has_text(css("hgroup"), "by ian")
    expect ian.texts(css("main h2, .entries strong"))
      == ["Not seen, so still open", "Alarm", "Closed by this visit", "Fire door"]
    alarm = firm.fault(firm.alarm)
    expect alarm.label is :new and alarm.fix?.note == "New battery"
    ian.click("Depot")
    expect ian.texts(status) == ["Next visit by Mar 31, 2027"]
  })
}

// Each scene starts from `Company.with_three_faults`, at 09:00 UTC on 1 March.
import test_tabs { BrowserTab, css }
import server/scenarios { wait }
import ./main { play }
import ./helpers/accounts { signed_in }
import ./helpers/company { Company, wait_until_march }
import ./helpers/screens { badges, mos_tab_in }

with scenarios, test_tabs

// Gives each fault's title, and then its severity, any flag and its deadline.
fn urgencies(tab: BrowserTab) -> List<Text> {
  wait(1s)  // The page follows other people's changes.
  (titles, lines) = (tab.texts(css("article:has(.urgency) h3")), tab.texts(css(".urgency")))
  List.filled_by(titles.size, at => "{titles[at]}: {lines[at]}")
}

fn mos_depot_tab(firm: Company) -> BrowserTab { signed_in("mo").open_tab("/sites/{firm.depot}") }

const major_alarm = "Alarm: Major Deadline Mar 8, 2027, 9:00 AM"
const minor_fridge = "Fridge: Minor Deadline Mar 31, 2027, 9:00 AM"

test "each severity has its deadline, and a fault turns Late on a screen that's left open" {
  play(() => {
    firm = Company.with_three_faults()
    _ = firm.begin_visit(firm.depot, [])
    wait_until_march(2, "08:59")
    tab = firm.ivy.open_tab("/sites/{firm.depot}{each("", "/inspect")}")
    expect urgencies(tab)
      == ["Fire door: Critical Deadline Mar 2, 2027, 9:00 AM", major_alarm, minor_fridge]
    wait_until_march(2, "09:01")
    expect urgencies(tab)
      == ["Fire door: Critical Late Deadline Mar 2, 2027, 9:00 AM", major_alarm, minor_fridge]
  })
}

test "a deadline counts from the end of its visit, and is shown in the reader's zone" {
  play(() => {
    firm = Company()
    walk = firm.begin_visit(firm.depot, [(firm.door, :failed)])
    wait_until_march(10, "20:00")
    firm.finish_visit(walk)
    tab = mos_tab_in("America/New_York")  // Its clocks go forward on the 14th.
    tab.click(css(".site"))
    expect urgencies(tab) == ["Fire door: Major Deadline Mar 17, 2027, 4:00 PM"]
  })
}

test "neither a fix, its withdrawal nor a milder failure moves a deadline or lifts a flag" {
  play(() => {
    firm = Company.with_three_faults()
    wait_until_march(3, "09:00")
    firm.fix(firm.door, "Oiled it")
    tab = mos_depot_tab(firm)
    expect urgencies(tab)
      == [major_alarm, minor_fridge, "Fire door: Critical Check due Deadline Mar 2, 2027, 9:00 AM"]
    expect badges(tab)[2] == "New"

    for control in ["Withdraw the fix for Fire door", "Withdraw"] { tab.click(control) }
    expect urgencies(tab)[0] == "Fire door: Critical Late Deadline Mar 2, 2027, 9:00 AM"
    tab.close()

    firm.fix(firm.door, "New hinge")
    wait_until_march(4, "09:00")
    walk = firm.begin_visit(firm.depot, [(firm.door, :failed)])
    firm.rate(walk, firm.door, :minor)
    expect firm.fault(firm.door).severity is :critical and firm.fault(firm.door).flag == :check_due
    firm.finish_visit(walk)
    later = mos_depot_tab(firm)
    expect urgencies(later)
      == ["Fire door: Minor Late Deadline Mar 2, 2027, 9:00 AM", major_alarm, minor_fridge]
    expect badges(later)[0] == "Lingering Failed repair"
    expect later.texts(css(".last-fix")) == ["Last fix, by mo on Mar 3, 2027 New hinge"]
  })
}

test "a worse rating brings a deadline forward, which reorders the site's page but not a visit" {
  play(() => {
    firm = Company.with_three_faults()
    wait_until_march(5, "09:00")
    firm.make_the_fridge_critical()
    door = "Fire door: Critical Late Deadline Mar 2, 2027, 9:00 AM"
    worse_fridge = "Fridge: Critical Deadline Mar 6, 2027, 9:00 AM"
    expect urgencies(mos_depot_tab(firm)) == [door, worse_fridge, major_alarm]

    _ = firm.begin_visit(firm.depot, [])
    expect urgencies(firm.ivy.open_tab("/sites/{firm.depot}/inspect"))
      == [door, major_alarm, worse_fridge]
  })
}

test "a worse rating doesn't put a deadline back" {
  play(() => {
    firm = Company.with_three_faults()
    wait_until_march(30, "21:00")
    Company { ..firm, ivy: signed_in("ivy") }.make_the_fridge_critical()
    expect urgencies(mos_depot_tab(firm))[2] == "Fridge: Critical Deadline Mar 31, 2027, 9:00 AM"
  })
}

test "a returned fault starts afresh" {
  play(() => {
    firm = Company.with_three_faults()
    firm.fix(firm.door, "New hinge")
    wait_until_march(3, "09:00")
    firm.visit(firm.depot, [(firm.door, :passed)])
    wait_until_march(10, "09:00")
    firm.visit(firm.depot, [(firm.door, :failed)])
    tab = mos_depot_tab(firm)
    expect urgencies(tab)[1] == "Fire door: Major Deadline Mar 17, 2027, 9:00 AM"
    expect badges(tab)[1] == "Returned"
    expect tab.texts(css(".last-fix")) == ["Last fix, by mo on Mar 1, 2027 New hinge"]
  })
}

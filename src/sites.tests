// The list of sites, and the totals. site_status.tests has when each is due.
import test_tabs { css, open_tab }
import server/scenarios { wait }
import ./main { play }
import ./site_setup { SiteForm }
import ./helpers/accounts { invited, sign_in_by_form }
import ./helpers/company { Company, wait_until_march }

with scenarios, test_tabs

test "a manager signs in to no sites, and a sign-out clears every tab" {
  play(() => {
    (_, tab) = (invited("mo"), open_tab("/"))
    sign_in_by_form(tab, "mo", "a-password")
    expect tab.has_text(css("main"), "No sites yet")
    other_tab = open_tab("/")
    other_tab.click("Account menu")
    other_tab.click("Sign out")
    expect tab.is_visible("Sign in")
  })
}

test "the totals add up the sites that the person may see, unless they're archived" {
  play(() => {
    firm = Company()
    firm.visit(firm.depot, [(firm.door, :failed), (firm.alarm, :failed), (firm.fridge, :failed)])
    firm.visit(firm.depot, [(firm.alarm, :passed)])
    firm.fix(firm.door, "Oiled it")
    firm.visit(firm.depot, [(firm.door, :failed), (firm.alarm, :failed), (firm.fridge, :failed)])
    firm.fix(firm.alarm, "New battery")
    firm.fix(firm.fridge, "New seal")
    firm.visit(firm.mill, [(firm.door, :failed), (firm.alarm, :failed), (firm.fridge, :failed)])

    (office, mo) = (firm.admin.open_tab("/"), firm.mo.open_tab("/"))
    figures = css(".totals dt + dd")
    expect office.texts(figures) == ["3", "2", "1", "2", "0", "0", "0"]
      and office.is_visible("With 1 failed repair")
    expect office.texts(css(".site .badge"))
      == ["1 returned", "2 lingering", "2 fixes to check", "3 new"]
    expect mo.texts(figures) == ["0", "2", "1", "2", "0", "0", "0"]
      and mo.texts(css(".site h2")) == ["Depot"]

    firm.visit(firm.depot, [(firm.alarm, :passed)])
    wait(1s)
    expect mo.texts(figures) == ["0", "2", "0", "1", "0", "0", "0"]
      and mo.is_visible("With 1 failed repair")

    firm.change_site(firm.depot, site => { site.is_archived = true })
    wait(1s)
    expect office.texts(figures) == ["3", "0", "0", "0", "0", "0", "0"]
    expect office.texts(css(".archived a")) == ["Depot"]
  })
}

test "cards and totals count the Critical, Late and Check due faults that a person may see" {
  play(() => {
    firm = Company.with_three_faults()
    meg = firm.invite_meg()
    wait_until_march(2, "08:59")
    (mo, figures) = (firm.mo.open_tab("/"), css(".totals dt + dd"))
    expect mo.texts(css(".totals dt"))[4..] == ["Critical", "Late", "Check due"]
    expect mo.texts(figures)[4..] == ["1", "0", "0"]
    wait_until_march(2, "09:01")
    expect mo.texts(figures)[4..] == ["1", "1", "0"]
    expect mo.texts(css(".site .badge")) == ["1 critical", "1 late", "3 new"]
    megs_tab = meg.open_tab("/")
    expect megs_tab.texts(figures) == ["0", "0", "0", "0", "0", "0", "0"]
    for tab in [mo, megs_tab] { tab.close() }

    firm.visit(firm.mill, [(firm.door, :failed), (firm.alarm, :failed)])
    for item_id in [firm.door, firm.alarm, firm.fridge] { firm.fix(item_id, "Mended") }
    firm.visit(firm.depot, [(firm.alarm, :failed)])
    wait_until_march(10, "09:00")
    office = firm.admin.open_tab("/")
    expect office.texts(figures)[4..] == ["1", "3", "1"]
    expect office.texts(css(".site :is(.critical, .late, .check_due)"))
      == ["1 critical", "1 late", "1 check due", "2 late"]
    office.visit("/sites/{firm.depot}")
    expect office.texts(figures)[4..] == ["1", "1", "1"]
  })
}

test "a phone shows a site's seven totals and its first fault without scrolling" {
  set_time_limit(2m)
  play(() => {
    firm = Company.with_two_fixes()
    tab = firm.mo.open_tab("/sites/{firm.depot}")
    tab.resize(390, 800)
    door = css(".fault:first-child :is(h3, .urgency > *)")
    expect tab.texts(door)
      == ["Fire door", "Critical", "Check due", "Deadline Mar 2, 2027, 9:00 AM"]
    expect tab.texts(css(".totals dt + dd")) == ["2", "0", "0", "2", "1", "0", "1"]

    // Each total has a name, a figure and a hint. The navigation covers the foot of the screen.
    boxes = tab.bounding_boxes(css(".totals :is(dt, dd)")) + tab.bounding_boxes(door)
    foot = tab.bounding_box(css(".shell nav")).y
    expect boxes.size == 7 * 3 + 4 and foot < 800.0
    for box in boxes {
      expect box.y >= 0.0 and box.height > 0.0 and box.y + box.height <= foot
    }

    expect not tab.overflows_horizontally(css("html"))
  })
}

test "a card's badges come in one order, and only a site that has been visited has any" {
  play(() => {
    firm = Company.with_two_faults()
    wharf = firm.admin.send(Server.site_setup.add(SiteForm { name: "Wharf" }))
    firm.visit(firm.mill, [(firm.door, :passed)])
    firm.fix(firm.door, "Oiled it")
    firm.visit(firm.depot, [(firm.door, :failed)])
    firm.fix(firm.door, "New hinge")
    wait_until_march(9, "09:00")

    tab = firm.admin.open_tab("/")
    expect tab.texts(badges_of(firm.depot))
      == ["1 critical", "1 late", "1 check due", "1 lingering", "1 new", "1 fix to check"]
    expect tab.texts(badges_of(firm.mill)) == ["No open faults"]
    expect tab.is_visible("Wharf") and tab.count(badges_of(wharf)) == 0
    expect tab.texts(css(".totals > div")) == [
      "New 1 Never failed before",
      "Lingering 1 With 1 failed repair",
      "Returned 0 Back after a pass",
      "Fixes claimed 1 Open until passed",
      "Critical 1 At the latest failure",
      "Late 1 With no fix waiting",
      "Check due 1 With a fix waiting",
    ]

    tab.click("Repeats")
    expect tab.texts(css(".repeats :is(h2, .score)")) == ["Depot", "1 setback in 2 visits"]
    expect tab.is_visible("Nothing has come back at Mill.") and not tab.screen().contains("Wharf")
  })
}

fn badges_of(site_id: Str) -> Text { css(".site[href$='{site_id}'] .badge") }

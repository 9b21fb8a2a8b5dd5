import test_tabs { css, open_tab }
import server/scenarios { wait }
import ./main { play }
import ./helpers/accounts { invited, sign_in_by_form, signed_in }
import ./helpers/company { Company, wait_until, wait_until_march }
import ./helpers/screens { mos_tab_in }

test "a manager signs in to no sites, and a sign-out clears every tab" with scenarios, test_tabs {
  play(() => {
    (_, tab) = (invited("mo"), open_tab("/"))
    sign_in_by_form(tab, "mo", "a-password")
    expect tab.has_text(css("main"), "No sites yet")
    other_tab = open_tab("/")
    other_tab.click("Account menu")
    other_tab.click("Sign out")
    expect tab.is_visible("Sign in")
  })
}

test "the totals add up the sites that the person may see, unless they're archived"
    with scenarios, test_tabs {
  play(() => {
    firm = Company()
    firm.visit(firm.depot, [(firm.door, :failed), (firm.alarm, :failed), (firm.fridge, :failed)])
    firm.visit(firm.depot, [(firm.alarm, :passed)])
    firm.fix(firm.door, "Oiled it")
    firm.visit(firm.depot, [(firm.door, :failed), (firm.alarm, :failed), (firm.fridge, :failed)])
    firm.fix(firm.alarm, "New battery")
    firm.fix(firm.fridge, "New seal")
    firm.visit(firm.mill, [(firm.door, :failed), (firm.alarm, :failed), (firm.fridge, :failed)])

    (office, mo) = (firm.admin.open_tab("/"), firm.mo.open_tab("/"))
    figures = css(".totals dt + dd")
    expect office.texts(figures) == ["3", "2", "1", "2", "0", "0", "0"]
      and office.is_visible("With 1 failed repair")
    expect office.texts(css(".site .badge"))
      == ["1 returned", "2 lingering", "2 fixes to check", "3 new"]
    expect mo.texts(figures) == ["0", "2", "1", "2", "0", "0", "0"]
      and mo.texts(css(".site h2")) == ["Depot"]

    firm.visit(firm.depot, [(firm.alarm, :passed)])
    wait(1s)
    expect mo.texts(figures) == ["0", "2", "0", "1", "0", "0", "0"]
      and mo.is_visible("With 1 failed repair")

    firm.change_site(firm.depot, site => { site.is_archived = true })
    wait(1s)
    expect office.texts(figures) == ["3", "0", "0", "0", "0", "0", "0"]
    expect office.texts(css(".archived a")) == ["Depot"]
  })
}

test "cards and totals count the Critical, Late and Check due faults that a person may see"
    with scenarios, test_tabs {
  play(() => {
    firm = Company.with_three_faults()
    meg = firm.invite_meg()
    wait_until_march(2, "08:59")
    (mo, figures) = (firm.mo.open_tab("/"), css(".totals dt + dd"))
    expect mo.texts(css(".totals dt"))[4..] == ["Critical", "Late", "Check due"]
    expect mo.texts(figures)[4..] == ["1", "0", "0"]
    wait_until_march(2, "09:01")
    expect mo.texts(figures)[4..] == ["1", "1", "0"]
    expect mo.texts(css(".site .badge")) == ["1 critical", "1 late", "3 new"]
    megs_tab = meg.open_tab("/")
    expect megs_tab.texts(figures) == ["0", "0", "0", "0", "0", "0", "0"]
    for tab in [mo, megs_tab] { tab.close() }

    firm.visit(firm.mill, [(firm.door, :failed), (firm.alarm, :failed)])
    for item_id in [firm.door, firm.alarm, firm.fridge] { firm.fix(item_id, "Mended") }
    firm.visit(firm.depot, [(firm.alarm, :failed)])
    wait_until_march(10, "09:00")
    office = firm.admin.open_tab("/")
    expect office.texts(figures)[4..] == ["1", "3", "1"]
    expect office.texts(css(".site :is(.critical, .late, .check_due)"))
      == ["1 critical", "1 late", "1 check due", "2 late"]
    office.visit("/sites/{firm.depot}")
    expect office.texts(figures)[4..] == ["1", "1", "1"]
  })
}

test "a phone shows a site's seven totals and its first fault without scrolling"
    with scenarios, test_tabs {
  set_time_limit(2m)
  play(() => {
    firm = Company.with_two_fixes()
    tab = firm.mo.open_tab("/sites/{firm.depot}")
    tab.resize(390, 800)
    door = css(".fault:first-child :is(h3, .urgency > *)")
    expect tab.texts(door)
      == ["Fire door", "Critical", "Check due", "Deadline Mar 2, 2027, 9:00 AM"]
    expect tab.texts(css(".totals dt + dd")) == ["2", "0", "0", "2", "1", "0", "1"]

    // Each total has a name, a figure and a hint. The navigation covers the foot of the screen.
    boxes = tab.bounding_boxes(css(".totals :is(dt, dd)")) + tab.bounding_boxes(door)
    foot = tab.bounding_box(css(".shell nav")).y
    expect boxes.size == 7 * 3 + 4 and foot < 800.0
    for box in boxes {
      expect box.y >= 0.0 and box.height > 0.0 and box.y + box.height <= foot
    }

    expect not tab.overflows_horizontally(css("html"))
  })
}

test "sites are listed as they fall due, and are overdue from the next day"
    with scenarios, test_tabs {
  play(() => {
    firm = Company()
    firm.change_site(firm.mill, site => { site.days_between_visits = 2 })
    firm.visit(firm.depot, [(firm.door, :passed)])
    expect cards(firm)
      == ["Mill Never inspected", "Depot No open faults Next visit by Mar 31, 2027"]

    firm.visit(firm.mill, [(firm.door, :passed)])
    wait(50h)
    expect cards(firm)[0] == "Mill No open faults Next visit by Mar 3, 2027"
    wait(24h)
    expect cards(firm)[0] == "Mill No open faults Visit overdue since Mar 3, 2027"
    _ = firm.begin_visit(firm.mill, [(firm.door, :failed)])
    expect cards(firm)[0]
      == "Mill No open faults Visit overdue since Mar 3, 2027 ivy has started a visit"
  })
}

test "the next visit is due from the last full one, however many rechecks follow it"
    with scenarios, test_tabs {
  play(() => {
    firm = Company.with_two_fixes()
    firm.recheck([(firm.door, each(:passed, :failed))])
    expect cards(firm)[1].ends_with("Next visit by Mar 31, 2027")
    wait_until_march(20, "09:00")
    firm.recheck([(firm.alarm, :passed)])
    expect cards(firm)[1].ends_with("Next visit by Mar 31, 2027")

    wait_until("2027-04-01T00:01:00Z")
    later = Company { ..firm, ivy: signed_in("ivy") }  // Her session has run out.
    expect cards(later)[1].ends_with("Visit overdue since Mar 31, 2027")
  })
}

test "a full visit after a recheck restarts the count" with scenarios, test_tabs {
  play(() => {
    firm = Company.with_two_fixes()
    firm.recheck([(firm.door, :passed), (firm.alarm, :passed)])
    wait_until_march(10, "09:00")
    firm.visit(firm.depot, [(firm.door, :failed)])
    expect cards(firm)[1] == "Depot 1 returned Next visit by Apr 9, 2027"
  })
}

test "a recheck doesn't move a site down the list, or count when its days are changed"
    with scenarios, test_tabs {
  play(() => {
    firm = Company.with_two_faults()
    wait_until_march(2, "09:00")
    firm.visit(firm.mill, [(firm.door, :passed), (firm.alarm, :passed), (firm.fridge, :passed)])
    firm.claim_two_fixes()
    firm.recheck([(firm.door, :passed), (firm.alarm, :passed)])
    expect cards(firm) == [
      "Depot No open faults Next visit by Mar 31, 2027",
      "Mill No open faults Next visit by Apr 1, 2027",
    ]

    firm.change_site(firm.depot, site => { site.days_between_visits = 14 })
    expect cards(firm)[0] == "Depot No open faults Next visit by Mar 15, 2027"
  })
}

test "a change of the clocks doesn't move a visit's due date" with scenarios, test_tabs {
  play(() => {
    firm = Company()
    wait(14h + 30m)  // It's now 23:30 on March 1, and London's clocks go forward on the 28th.
    firm.visit(firm.depot, [(firm.door, :passed)])
    expect mos_tab_in("Europe/London").texts(css(".site .status")) == ["Next visit by Mar 31, 2027"]
  })
}

test "a site turns overdue on a screen that's left open overnight" with scenarios, test_tabs {
  play(() => {
    firm = Company()
    firm.change_site(firm.depot, site => { site.days_between_visits = 1 })
    firm.visit(firm.depot, [(firm.door, :passed)])
    wait(38h + 58m)
    tab = firm.mo.open_tab("/")
    expect tab.texts(css(".site .status")) == ["Next visit by Mar 2, 2027"]
    wait(4m)
    expect tab.texts(css(".site .status")) == ["Visit overdue since Mar 2, 2027"]
  })
}

test "a site is overdue from the reader's own midnight, in any zone and after a visit at any hour"
    with scenarios, test_tabs {
  set_time_limit(2m)
  play(() => {
    firm = Company()
    firm.change_site(firm.depot, site => { site.days_between_visits = 40 })
    (zone, offset_in_march, offset_in_april) = each(
      ("Europe/London", "+00:00", "+01:00"),
      ("America/New_York", "-05:00", "-04:00"),
      ("Australia/Sydney", "+11:00", "+10:00"),
      ("Asia/Kolkata", "+05:30", "+05:30"),
    )

    wait_until("2027-03-02T{each("00:30", "23:30")}:00{offset_in_march}")
    firm.visit(firm.depot, [(firm.door, :passed)])
    wait_until("2027-04-11T23:58:00{offset_in_april}")
    tab = mos_tab_in(zone)
    expect tab.texts(css(".site .status")) == ["Next visit by Apr 11, 2027"]
    wait(4m)
    expect tab.texts(css(".site .status")) == ["Visit overdue since Apr 11, 2027"]
  })
}

fn cards(firm: Company) -> List<Text> {
  tab = firm.ivy.open_tab("/")
  texts = tab.texts(css(".site"))
  tab.close()
  texts
}

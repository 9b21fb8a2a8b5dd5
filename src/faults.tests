import test_tabs { BrowserTab, css }
import server/scenarios { move_clock, wait }
import ./main { play }
import ./site_setup { SiteForm }
import ./helpers/company { Company, wait_until_march }
import ./helpers/inspecting { add_note }
import ./helpers/screens { badges, mos_tab_in }

with scenarios

test "a manager watches a fault appear, linger, close and return" with test_tabs {
  play(() => {
    firm = Company()
    tab = firm.mo.open_tab("/sites/{firm.depot}")
    expect tab.is_visible("Any faults will be listed here after the first visit.")
    firm.visit(firm.depot, [(firm.door, :failed)])
    expect badges(tab) == ["New"]
    firm.visit(firm.depot, [(firm.door, :not_seen), (firm.alarm, :passed)])
    expect badges(tab) == ["New"]
    firm.visit(firm.depot, [(firm.door, :failed)])
    expect badges(tab) == ["Lingering"]

    walk = firm.begin_visit(firm.depot, [(firm.door, :passed)])
    expect badges(tab) == ["Lingering"]
    firm.finish_visit(walk)
    expect badges(tab).is_empty() and tab.is_visible("No faults are open here.")
    firm.visit(firm.depot, [(firm.door, :failed), (firm.alarm, :failed)])
    expect badges(tab) == ["Returned", "New"]
  })
}

test "a failure at another site doesn't make this one's a return" with test_tabs {
  play(() => {
    firm = Company()
    firm.visit(firm.mill, [(firm.door, :failed)])
    firm.visit(firm.depot, [(firm.door, :passed)])
    firm.visit(firm.depot, [(firm.door, :failed)])
    expect badges(firm.mo.open_tab("/sites/{firm.depot}")) == ["New"]
  })
}

test "a fault's age, failures and note come from the visits since its last pass" with test_tabs {
  play(() => {
    firm = Company()
    for (mark, note) in [
      (standing.Mark.failed, "Old news"),
      (:passed, ""),
      (:failed, "Sticks"),
      (:failed, "Jammed"),
      (:not_seen, "Locked out"),
      (:failed, ""),
    ] {
      walk = firm.begin_visit(firm.depot, [(firm.door, mark), (firm.alarm, :passed)])
      add_note(firm.ivy, walk, firm.door, note)
      firm.finish_visit(walk)
      wait(24h)
    }

    tab = firm.mo.open_tab("/sites/{firm.depot}")
    expect tab.texts(css(".note")) == ["Jammed"]
    expect tab.is_visible("Open since Mar 3, 2027 · failed at 3 visits")
    for index, outcome in [
      "New, Major", "Passed", "Returned, Major", "Lingering, Major", "Not seen", "Lingering, Major",
    ] {
      day = index + 1
      expect tab.name_of(css(".trail .square:nth-child({day})"))
        == "Visit {day}, Mar {day}, 2027: {outcome}"
    }
  })
}

test "a note that's only spaces doesn't hide the one before it" {
  play(() => {
    firm = Company()
    for note in ["Jammed", each(" \n", "\u{a0}", "\u{3000}")] {
      walk = firm.begin_visit(firm.depot, [(firm.door, :failed)])
      add_note(firm.ivy, walk, firm.door, note)
      firm.finish_visit(walk)
    }

    expect firm.fault(firm.door).note == "Jammed"
  })
}

test "a fault is a return even if its first failure is too old to be drawn" with test_tabs {
  play(() => {
    firm = Company()
    for number in 1..=14 {
      firm.visit(firm.depot, [(firm.door, if number is 1 | 14 { :failed } else { :passed })])
    }

    tab = firm.mo.open_tab("/sites/{firm.depot}")
    expect badges(tab) == ["Returned"]
    expect tab.count(css(".trail .passed")) == 11 and tab.count(css(".trail .returned")) == 1
  })
}

test "the table has the faults that a person may see, and downloads a search" with test_tabs {
  play(() => {
    firm = Company()
    firm.visit(firm.mill, [(firm.fridge, :failed)])
    wait(24h)
    firm.visit(firm.mill, [(firm.fridge, :failed)])
    firm.visit(firm.depot, [(firm.door, :failed)])
    firm.fix(firm.door, "=Oiled it")

    at_depot: Text = "Fire door Depot Hall New Fix claimed Major Mar 9, 2027, 9:00 AM Mar 2, 2027"
    expect firm.mo.open_tab("/faults").texts(css("tbody tr")) == [at_depot]
    tab = firm.ivy.open_tab("/faults")
    expect tab.texts(css("tbody tr"))
      == ["Fridge Mill Kitchen Lingering To fix Major Mar 8, 2027, 9:00 AM Mar 1, 2027", at_depot]

    tab.type(css("input[type=search]"), "door")
    wait(1s)
    tab.click("Download CSV")
    expect tab.downloads()[0].text().lines()[1..] == [
      `"Depot","Hall","Fire door","New","No","2027-03-02","","'=Oiled it","Major","","2027-03-09 09:00"`,
    ]

    firm.change_site(firm.depot, site => { site.is_archived = true })
    expect firm.mo.send(Server.faults.list()).is_empty()
  })
}

fn filter_by(tab: BrowserTab, column: Str, option: Str) {
  tab.click(css("button:not(th *)", text: column))
  tab.click(option)
}

test "the table can be narrowed to one label" with test_tabs {
  set_time_limit(2m)
  play(() => {
    firm = Company()
    firm.visit(firm.depot, [(firm.door, :failed)])
    firm.visit(firm.depot, [(firm.door, :failed), (firm.alarm, :failed)])
    tab = firm.mo.open_tab("/faults")
    filter_by(tab, "Label", "Lingering")
    expect tab.texts(css("tbody strong")) == ["Fire door"]
  })
}

test "the table can be narrowed by severity, by flag and to failed repairs" with test_tabs {
  set_time_limit(2m)
  play(() => {
    firm = Company.with_three_faults()
    firm.fix(firm.fridge, "New seal")
    firm.visit(firm.depot, [(firm.fridge, :failed)])
    firm.fix(firm.alarm, "New battery")
    wait_until_march(9, "09:00")
    tab = firm.mo.open_tab("/faults")
    (column, option, title) = each(
      ("Severity", "Major", "Alarm"),
      ("Flag", "Late", "Fire door"),
      ("Flag", "Check due", "Alarm"),
      ("Repair", "Failed repair", "Fridge"),
    )

    filter_by(tab, column, option)
    expect tab.texts(css("tbody strong")) == [title]
  })
}

test "a fault turns Late in a table that's left open, and its CSV has the reader's time"
    with test_tabs {
  set_time_limit(2m)
  play(() => {
    _ = Company.with_three_faults()
    wait_until_march(2, "08:59")
    tab = mos_tab_in("Asia/Kolkata")
    tab.click("Faults")
    expect tab.count(css("tbody tr")) == 3 and tab.count(css(".flag")) == 0
    wait_until_march(2, "09:01")
    filter_by(tab, "Flag", "Late")
    tab.press("escape")
    expect tab.texts(css("tbody tr"))
      == ["Fire door Depot Hall New To fix Critical Late Mar 2, 2027, 2:30 PM Mar 1, 2027"]

    tab.click("Download CSV")
    lines = tab.downloads()[0].text().lines()
    expect lines[0].ends_with(",Claimed fix,Severity,Flag,Deadline")
    expect lines[1..] == ["Depot,Hall,Fire door,New,No,2027-03-01,,,Critical,Late,2027-03-02 14:30"]
  })
}

test "the table puts the earliest deadline first, whichever fault is older" with test_tabs {
  play(() => {
    firm = Company.with_three_faults()
    wait_until_march(5, "09:00")
    firm.make_the_fridge_critical()
    firm.visit(firm.mill, [(firm.fridge, :failed), (firm.alarm, :failed), (firm.door, :failed)])
    expect firm.ivy.open_tab("/faults").texts(css("tbody a")) == [
      "Fire door", "Depot", "Fridge", "Depot", "Alarm", "Depot",
      "Fire door", "Mill", "Alarm", "Mill", "Fridge", "Mill",
    ]
  })
}

test "faults with one deadline go by their sites' names, and then in walking order" with test_tabs {
  play(() => {
    firm = Company()
    annex = firm.admin.send(Server.site_setup.add(SiteForm { name: "annex" }))
    walks = [firm.mill, annex, firm.depot].map(site_id => {
      firm.begin_visit(site_id, [(firm.fridge, :failed), (firm.door, :failed)])
    })

    move_clock(-30s)  // The store's time then stands still.
    for walk in walks { firm.finish_visit(walk) }
    expect Set.of(firm.ivy.send(Server.faults.list()).map(row => row.fault.deadline)).size == 1
    expect firm.ivy.open_tab("/faults").texts(css("tbody a")) == [
      "Fire door", "annex", "Fridge", "annex",
      "Fire door", "Depot", "Fridge", "Depot",
      "Fire door", "Mill", "Fridge", "Mill",
    ]
  })
}

test "the table's columns fit a laptop's screen, even with long names" with test_tabs {
  set_time_limit(2m)
  play(() => {
    firm = Company.with_three_faults()
    firm.change_site(firm.depot, site => { site.name = "Northgate Distribution Centre" })
    firm.fix(firm.door, "New hinge")
    wait_until_march(3, "09:00")
    tab = firm.mo.open_tab("/faults")
    tab.resize(1280, 800)
    expect tab.bounding_box(css("table")).width <= tab.bounding_box(css(":has(> table)")).width
  })
}

test "every screen that names a fault says which area it's in, even on a phone" with test_tabs {
  set_time_limit(2m)
  play(() => {
    firm = Company()
    for mark in [standing.Mark.failed, :passed, :failed] {
      firm.visit(firm.depot, [(firm.fridge, mark)])
    }

    _ = firm.begin_visit(firm.depot, [])
    tab = firm.ivy.open_tab("/")
    tab.resize(360, 800)
    at_site: List<Text> = ["", "?show=history", "/visits/3", "/items/{firm.fridge}", "/inspect"]
    for address in at_site.map(rest => "/sites/{firm.depot}{rest}") + ["/faults", "/repeats"] {
      tab.visit(address)
      expect tab.has_text(css("main"), "Fridge") and tab.has_text(css("main"), "Kitchen")
    }
  })
}

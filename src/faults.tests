import test_tabs { BrowserTab, css }
import server/scenarios { wait }
import ./company { Company }
import ./inspection { add_note }
import ./main { play }

with scenarios

pub fn badges(tab: BrowserTab) -> List<Text> {
  wait(1s)  // The page follows other people's changes.
  tab.texts(css(".badges"))
}

test "a manager watches a fault appear, linger, close and return" with test_tabs {
  play(() => {
    firm = Company()
    tab = firm.mo.open_tab("/sites/{firm.depot}")
    expect tab.is_visible("Any faults will be listed here after the first visit.")
    firm.visit(firm.depot, [(firm.door, :failed)])
    expect badges(tab) == ["New"]
    firm.visit(firm.depot, [(firm.door, :not_seen), (firm.alarm, :passed)])
    expect badges(tab) == ["New"]
    firm.visit(firm.depot, [(firm.door, :failed)])
    expect badges(tab) == ["Lingering"]

    walk = firm.begin_visit(firm.depot, [(firm.door, :passed)])
    expect badges(tab) == ["Lingering"]
    firm.finish_visit(walk)
    expect badges(tab).is_empty() and tab.is_visible("No faults are open here.")
    firm.visit(firm.depot, [(firm.door, :failed), (firm.alarm, :failed)])
    expect badges(tab) == ["Returned", "New"]
  })
}

test "a failure at another site doesn't make this one's a return" with test_tabs {
  play(() => {
    firm = Company()
    firm.visit(firm.mill, [(firm.door, :failed)])
    firm.visit(firm.depot, [(firm.door, :passed)])
    firm.visit(firm.depot, [(firm.door, :failed)])
    expect badges(firm.mo.open_tab("/sites/{firm.depot}")) == ["New"]
  })
}

test "a fault's age, failures and note come from the visits since its last pass" with test_tabs {
  play(() => {
    firm = Company()
    for (mark, note) in [
      (standing.Mark.failed, "Old news"),
      (:passed, ""),
      (:failed, "Sticks"),
      (:failed, "Jammed"),
      (:not_seen, "Locked out"),
      (:failed, ""),
    ] {
      walk = firm.begin_visit(firm.depot, [(firm.door, mark), (firm.alarm, :passed)])
      add_note(firm.ivy, walk, firm.door, note)
      firm.finish_visit(walk)
      wait(24h)
    }

    tab = firm.mo.open_tab("/sites/{firm.depot}")
    expect tab.texts(css(".note")) == ["Jammed"]
    expect tab.is_visible("Open since Mar 3, 2027 · failed at 3 visits")
    for index, outcome in [
      "New, Major", "Passed", "Returned, Major", "Lingering, Major", "Not seen", "Lingering, Major",
    ] {
      day = index + 1
      expect tab.name_of(css(".trail .square:nth-child({day})"))
        == "Visit {day}, Mar {day}, 2027: {outcome}"
    }
  })
}

test "a note that's only spaces doesn't hide the one before it" {
  play(() => {
    firm = Company()
    for note in ["Jammed", each(" \n", "\u{a0}", "\u{3000}")] {
      walk = firm.begin_visit(firm.depot, [(firm.door, :failed)])
      add_note(firm.ivy, walk, firm.door, note)
      firm.finish_visit(walk)
    }

    expect firm.fault(firm.door).note == "Jammed"
  })
}

test "a fault is a return even if its first failure is too old to be drawn" with test_tabs {
  play(() => {
    firm = Company()
    for number in 1..=14 {
      firm.visit(firm.depot, [(firm.door, if number is 1 | 14 { :failed } else { :passed })])
    }

    tab = firm.mo.open_tab("/sites/{firm.depot}")
    expect badges(tab) == ["Returned"]
    expect tab.count(css(".trail .passed")) == 11 and tab.count(css(".trail .returned")) == 1
  })
}

test "the table has the faults that a person may see, oldest first, and downloads a search"
    with test_tabs {
  play(() => {
    firm = Company()
    firm.visit(firm.mill, [(firm.fridge, :failed)])
    wait(24h)
    firm.visit(firm.mill, [(firm.fridge, :failed)])
    firm.visit(firm.depot, [(firm.door, :failed)])
    firm.fix(firm.door, "=Oiled it")

    at_depot: Text = "Fire door Depot Hall New Fix claimed Mar 2, 2027"
    expect firm.mo.open_tab("/faults").texts(css("tbody tr")) == [at_depot]
    tab = firm.ivy.open_tab("/faults")
    expect tab.texts(css("tbody tr"))
      == ["Fridge Mill Kitchen Lingering To fix Mar 1, 2027", at_depot]

    tab.type(css("input[type=search]"), "door")
    wait(1s)
    tab.click("Download CSV")
    expect tab.downloads()[0].text().lines()[1..]
      == [`"Depot","Hall","Fire door","New","No","2027-03-02","","'=Oiled it"`]

    firm.change_site(firm.depot, site => { site.is_archived = true })
    expect firm.mo.send(Server.faults.list()).is_empty()
  })
}

test "the table can be narrowed to one label" with test_tabs {
  set_time_limit(2m)
  play(() => {
    firm = Company()
    firm.visit(firm.depot, [(firm.door, :failed)])
    firm.visit(firm.depot, [(firm.door, :failed), (firm.alarm, :failed)])
    tab = firm.mo.open_tab("/faults")
    tab.click(css("button:not(th *)", text: "Label"))
    tab.click("Lingering")
    expect tab.texts(css("tbody strong")) == ["Fire door"]
  })
}

test "every screen that names a fault says which area it's in, even on a phone" with test_tabs {
  set_time_limit(2m)
  play(() => {
    firm = Company()
    for mark in [standing.Mark.failed, :passed, :failed] {
      firm.visit(firm.depot, [(firm.fridge, mark)])
    }

    _ = firm.begin_visit(firm.depot, [])
    tab = firm.ivy.open_tab("/")
    tab.resize(360, 800)
    at_site: List<Text> = ["", "?show=history", "/visits/3", "/items/{firm.fridge}", "/inspect"]
    for address in at_site.map(rest => "/sites/{firm.depot}{rest}") + ["/faults", "/repeats"] {
      tab.visit(address)
      expect tab.has_text(css("main"), "Fridge") and tab.has_text(css("main"), "Kitchen")
    }
  })
}

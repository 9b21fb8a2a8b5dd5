import test_tabs { css }
import server/scenarios { wait }
import ./main { play }
import ./helpers/company { Company }

with scenarios, test_tabs

test "an item's timeline has each finding, with the fix that it checked" {
  play(() => {
    firm = Company()
    firm.visit(firm.depot, [(firm.door, :failed)])
    for note in ["Oiled it", "Planed it"] {
      firm.fix(firm.door, note)
      firm.visit(firm.depot, [(firm.door, :failed)])
    }

    firm.fix(firm.door, "New hinge")
    firm.visit(firm.depot, [(firm.door, :passed)])
    firm.visit(firm.depot, [(firm.door, :failed)])
    firm.fix(firm.door, "New door")

    tab = firm.mo.open_tab("/sites/{firm.depot}")
    tab.click("Fire door")
    expect tab.is_visible("1 return and 2 failed repairs at this site")
    expect tab.texts(css(".entries strong, .fix .note")) == [
      "New door",
      "Returned",
      "Passed, closing the fault",
      "New hinge",
      "Failed repair",
      "Planed it",
      "Failed repair",
      "Oiled it",
      "New",
    ]
  })
}

test "the grid has a square for each item and visit, and no row for an item never listed" {
  play(() => {
    firm = Company()
    firm.change_site(firm.depot, site => site.skipped_area_ids.push(firm.kitchen))
    firm.visit(firm.depot, [(firm.door, :failed)])
    tab = firm.mo.open_tab("/sites/{firm.depot}?show=history")
    expect tab.texts(css("tbody a")) == ["Fire door", "Alarm"]
    tab.close()

    wait(24h)
    firm.change_site(firm.depot, site => site.skipped_area_ids.clear())
    firm.visit(firm.depot, [(firm.door, :failed), (firm.alarm, :passed), (firm.fridge, :failed)])
    later = firm.mo.open_tab("/sites/{firm.depot}?show=history")
    expect later.texts(css("thead th")) == ["Item", "Mar 1", "Mar 2"]
    for (id, first, second) in [
      (copy firm.door, "New, Major", "Lingering, Major"),
      (copy firm.alarm, "Not seen", "Passed"),
      (copy firm.fridge, "Not listed", "New, Major"),
    ] {
      row = "tr:has(a[href$='{id}'])"
      expect later.name_of(css("{row} > :nth-child(2) .square")) == "Visit 1, Mar 1, 2027: {first}"
      expect later.name_of(css("{row} > :nth-child(3) .square")) == "Visit 2, Mar 2, 2027: {second}"
    }
  })
}

test "a timeline, the grid and each report give every failure its own rating" {
  play(() => {
    firm = Company.with_three_faults()
    walk = firm.begin_visit(firm.depot, [(firm.alarm, :passed), (firm.fridge, :failed)])
    firm.rate(walk, firm.fridge, :critical)
    firm.finish_visit(walk)

    tab = firm.mo.open_tab("/sites/{firm.depot}/items/{firm.fridge}")
    expect tab.texts(css(".entries .severity")) == ["Critical", "Minor"]
    tab.visit("/sites/{firm.depot}?show=history")
    expect tab.texts(css(".history .square")) == ["Critical", "", "Major", "", "Minor", "Critical"]
    tab.visit("/sites/{firm.depot}/visits/1")
    expect tab.texts(css("main li"))
      == ["Fire door · Hall Critical New", "Alarm · Hall Major New", "Fridge · Kitchen Minor New"]
    tab.visit("/sites/{firm.depot}/visits/2")
    expect tab.texts(css("main li"))
      == ["Fridge · Kitchen Critical Lingering", "Fire door · Hall New", "Alarm · Hall"]
  })
}

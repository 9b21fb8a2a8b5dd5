import calls { Edit }
import test_tabs { css }
import server/scenarios
import ./checklist { Wording }
import ./main { play }
import ./helpers/company { Company }

with scenarios, test_tabs

test "a report sorts its findings, and reads the same whatever happens later" {
  play(() => {
    firm = Company()
    firm.visit(firm.depot, [(firm.door, :failed), (firm.alarm, :failed), (firm.fridge, :failed)])
    firm.fix(firm.fridge, "New seal")
    firm.visit(firm.depot, [(firm.door, :passed), (firm.fridge, :failed)])

    rewording = Edit.of(Wording { title: "Fridge" }, Wording { title: "Cooler" })
    _ = firm.admin.send(Server.checklist.reword_item(firm.fridge, rewording))
    firm.visit(firm.depot, [(firm.door, :failed), (firm.fridge, :passed)])

    tab = firm.mo.open_tab("/sites/{firm.depot}/visits/2")
    expect tab.texts(css("main h2, main li")) == [
      "Failed",
      "Fridge · Kitchen Major Lingering Failed repair Fix claimed by mo on Mar 1, 2027 New seal",
      "Not seen, so still open",
      "Alarm · Hall New",
      "Closed by this visit",
      "Fire door · Hall",
    ]
  })
}

test "a site's visits are listed with the newest first, and lead to their reports" {
  play(() => {
    firm = Company()
    firm.visit(firm.depot, [(firm.door, :passed)])
    firm.visit(firm.depot, [(firm.door, :passed), (firm.alarm, :passed), (firm.fridge, :failed)])
    tab = firm.mo.open_tab("/sites/{firm.depot}")
    tab.click("Visits")
    expect tab.texts(css("tbody tr"))
      == ["Visit 2 Mar 1, 2027 ivy 2 1 0", "Visit 1 Mar 1, 2027 ivy 1 0 2"]
    tab.click("Visit 1")
    expect tab.is_visible("1 passed, 0 failed, 2 not seen")
    expect tab.texts(css("main h2")) == ["Not seen", "Passed"]

    tab.visit("/sites/{firm.depot}/visits/{each(0, 3)}")
    expect tab.is_visible("This site has no such visit.")
  })
}

test "a report has the wording that an item had when it was last marked" {
  play(() => {
    firm = Company()
    _ = firm.begin_visit(firm.depot, [(firm.fridge, :passed)])
    rewording = Edit.of(Wording { title: "Fridge" }, Wording { title: "Fridge and freezer" })
    _ = firm.admin.send(Server.checklist.reword_item(firm.fridge, rewording))
    _ = firm.admin.send(Server.checklist.rename_area(firm.kitchen, Edit.of("Kitchen", "Canteen")))

    is_marked_again = each(true, false)
    firm.visit(firm.depot, [(if is_marked_again { firm.fridge } else { firm.door }, :failed)])
    entry = firm.mo.send(Server.reports.report(firm.depot, 1)).entries[2]
    expect "{entry.title}, {entry.area}"
      == if is_marked_again { "Fridge and freezer, Canteen" } else { "Fridge, Kitchen" }
  })
}

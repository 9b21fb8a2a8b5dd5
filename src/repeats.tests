import test_tabs { css }
import server/scenarios
import ./main { play }
import ./helpers/company { Company }

with scenarios, test_tabs

test "sites and their items are ranked by setbacks" {
  play(() => {
    firm = Company()
    Company { depot, mill, door, alarm, fridge, .. } = firm

    // The depot's door has a failed repair and then a return. Its alarm only lingers.
    firm.visit(depot, [(door, :failed), (alarm, :failed)])
    firm.fix(door, "Oiled it")
    firm.visit(depot, [(door, :failed), (alarm, :failed)])
    firm.visit(depot, [(door, :passed), (alarm, :failed)])
    firm.visit(depot, [(door, :failed)])

    // The mill's fridge returns twice, and its alarm once.
    firm.visit(mill, [(fridge, :failed), (alarm, :failed)])
    firm.visit(mill, [(fridge, :passed), (alarm, :passed)])
    firm.visit(mill, [(fridge, :failed), (alarm, :failed)])
    firm.visit(mill, [(fridge, :passed), (alarm, :passed)])
    firm.visit(mill, [(fridge, :failed)])

    tab = firm.admin.open_tab("/repeats")
    expect tab.texts(css(".repeats > div, .repeats li")) == [
      "Mill 3 setbacks in 5 visits 3 returns",
      "Fridge Kitchen · 2 returns · open now",
      "Alarm Hall · 1 return · closed for now",
      "Depot 2 setbacks in 4 visits 1 return and 1 failed repair",
      "Fire door Hall · 1 return and 1 failed repair · open now",
    ]
    mills_bar = css(".legend + .repeats .bar .returned")
    expect (tab.attribute(mills_bar, "style") else "").contains("100%")
    depots_bar = css(".repeats + .repeats .bar .{each("returned", "failed_repair")}")
    expect (tab.attribute(depots_bar, "style") else "").contains("33%")
    expect firm.mo.open_tab("/repeats").texts(css(".repeats h2")) == ["Depot"]
  })
}

test "a fix that holds isn't a setback" {
  play(() => {
    firm = Company()
    firm.visit(firm.depot, [(firm.door, :failed)])
    firm.fix(firm.door, "New hinge")
    firm.visit(firm.depot, [(firm.door, :passed)])
    expect firm.admin.open_tab("/repeats").is_visible("Nothing has come back so far.")
  })
}

test "two items with the same name can be told apart in the ranking" {
  play(() => {
    firm = Company()
    twin = firm.admin.send(Server.checklist.add_item(firm.kitchen, "Fire door"))
    for mark in [standing.Mark.failed, :passed, :failed] {
      firm.visit(firm.depot, [(firm.door, mark), (twin, mark)])
    }

    rows = firm.admin.open_tab("/repeats").texts(css(".repeats li"))
    expect rows.size == 2 and rows[0] != rows[1]
  })
}

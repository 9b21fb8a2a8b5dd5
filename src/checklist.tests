import test_tabs { css }
import server/scenarios
import ./main { play }
import ./standard_checklist
import ./helpers/accounts { signed_in }
import ./helpers/company { Company }

with scenarios

fn titles(firm: Company) -> List<Text> {
  areas = firm.mo.send(Server.checklist.list())
  areas.flat_map(area => area.items.map(item => "{item.wording.title}"))
}

test "the checklist keeps the order that an admin gives it" {
  play(() => {
    firm = Company()
    expect titles(firm) == ["Fire door", "Alarm", "Fridge"]
    firm.admin.send(Server.checklist.move_item(firm.alarm, firm.door))
    firm.admin.send(Server.checklist.move_area(firm.hall, none))
    _ = firm.admin.send(Server.checklist.add_item(firm.hall, "Stairs"))
    expect titles(firm) == ["Fridge", "Alarm", "Fire door", "Stairs"]
  })
}

test "the standard checklist is only loaded into an empty one" with test_tabs {
  play(() => {
    admin = signed_in("admin")
    admin.open_tab("/checklist").click("Use the standard checklist")
    expect admin.send(Server.standard_checklist.load()) fails e and e.message.contains("already")
    expect admin.send(Server.checklist.list()).sum(area => area.items.size) == 16
  })
}

test "an admin edits the checklist, and a manager reads the result" with test_tabs {
  play(() => {
    firm = Company()
    tab = firm.admin.open_tab("/checklist")
    tab.type("New area", "Yard")
    tab.click("Add area")
    tab.type("New item in Yard", "Gate")
    tab.click("Add item to Yard")
    tab.click("Rename Hall")
    tab.type("Name", "Lobby")
    tab.click("Save")
    tab.click("Reword Alarm")
    tab.type("Guidance for inspectors", "Press the button.")
    tab.click("Save")
    tab.click("Retire Fridge")
    tab.click("Retire Fire door")
    tab.click("Restore Fire door")

    reader = firm.mo.open_tab("/checklist")
    expect reader.texts(css("article")) == ["Lobby Fire door Alarm Press the button.", "Yard Gate"]
    expect reader.count(css("main button")) == 0
  })
}

test "an admin moves an item and an area with the keys" with test_tabs {
  set_time_limit(2m)
  play(() => {
    firm = Company()
    tab = firm.admin.open_tab("/checklist")
    for list in ["Items in Hall", "Areas"] {
      tab.press_in(css("[aria-label='{list}'] > li:first-of-type > button"), "space")
      tab.press("down")
      tab.press("space")
    }

    expect titles(firm) == ["Fridge", "Alarm", "Fire door"]
  })
}

import server/scenarios
import ./account { signed_in }
import ./company { Company }
import ./main { play }
import ./standard_checklist

with scenarios

fn titles(firm: Company) -> List<Text> {
  areas = firm.mo.send(Server.checklist.list())
  areas.flat_map(area => area.items.map(item => "{item.wording.title}"))
}

test "the checklist keeps the order that an admin gives it" {
  play(() => {
    firm = Company()
    expect titles(firm) == ["Fire door", "Alarm", "Fridge"]
    firm.admin.send(Server.checklist.move_item(firm.alarm, firm.door))
    firm.admin.send(Server.checklist.move_area(firm.hall, none))
    _ = firm.admin.send(Server.checklist.add_item(firm.hall, "Stairs"))
    expect titles(firm) == ["Fridge", "Alarm", "Fire door", "Stairs"]
  })
}

test "an item can't be added twice, which would split its history" {
  play(() => {
    firm = Company()
    twin = Server.checklist.add_item(firm.hall, "fire DOOR")
    expect firm.admin.send(twin) fails e and e.message == "This area already has that item."
    firm.admin.send(Server.checklist.set_retired(firm.door, true))
    expect firm.admin.send(twin) fails e and e.message.contains("Restore it")
    expect firm.admin.send(Server.checklist.add_area("hall")) fails e
      and e.message == "Another area has that name."
  })
}

test "the standard checklist is only loaded into an empty one" {
  play(() => {
    admin = signed_in("admin")
    admin.send(Server.standard_checklist.load())
    expect admin.send(Server.standard_checklist.load()) fails e and e.message.contains("already")
    expect admin.send(Server.checklist.list()).sum(area => area.items.size) == 16
  })
}

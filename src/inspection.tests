import tasks
import server/scenarios
import ./main { play }
import ./helpers/accounts { invited }
import ./helpers/company { Company }
import ./helpers/inspecting { seen_marks }

with scenarios

test "a pass that was saved without its time is good for 168 hours from its visit's start" {
  stop = Stop {
    item_id: "door",
    title: "Fire door",
    guidance: "",
    area: "Hall",
    is_routine: true,
    is_open: true,
    has_fix: false,
    is_marked: true,
  }

  var walk = Walk { id: "1", inspector_id: "ivy", started: Clock.now() }
  put_mark(edit walk.findings, stop, :passed, none, :major)
  expect not has_stale_pass(walk, stop, walk.started + 168h)
  expect has_stale_pass(walk, stop, walk.started + 168h + 1ms)
}

fn titles_on_next_visit(firm: Company) -> List<Text> {
  _ = firm.begin_visit(firm.depot, [])
  firm.ivy.send(Server.inspection.sheet(firm.depot)).lines.map(line => copy line.stop.title)
}

test "a failure is carried to the top of the next visit to that site alone" {
  play(() => {
    firm = Company()
    firm.visit(firm.mill, [(firm.alarm, :failed)])
    firm.visit(firm.depot, [(firm.door, :passed), (firm.fridge, :failed)])
    expect titles_on_next_visit(firm) == ["Fridge", "Fire door", "Alarm"]
  })
}

test "an item that's off the checklist stays on the visits until it passes" {
  play(() => {
    firm = Company()
    firm.visit(firm.depot, [(firm.fridge, :failed)])
    if each(true, false) {
      firm.admin.send(Server.checklist.set_retired(firm.fridge, true))
    } else {
      firm.change_site(firm.depot, site => site.skipped_area_ids.push(firm.kitchen))
    }

    firm.visit(firm.depot, [(firm.door, :passed)])
    expect titles_on_next_visit(firm) == ["Fridge", "Fire door", "Alarm"]
    firm.visit(firm.depot, [(firm.fridge, :passed)])
    expect titles_on_next_visit(firm) == ["Fire door", "Alarm"]
  })
}

test "a failure is kept if its item is retired during the visit" {
  play(() => {
    firm = Company()
    walk = firm.begin_visit(firm.depot, [(firm.fridge, :failed)])
    firm.admin.send(Server.checklist.set_retired(firm.fridge, true))
    firm.finish_visit(walk)
    expect titles_on_next_visit(firm) == ["Fridge", "Fire door", "Alarm"]
  })
}

test "a discarded visit counts for nothing, and its late marks stay out of the next" {
  play(() => {
    firm = Company()
    walk = firm.begin_visit(firm.depot, [(firm.fridge, :failed)])
    firm.ivy.send(Server.inspection.discard(walk))
    expect titles_on_next_visit(firm) == ["Fire door", "Alarm", "Fridge"]
    expect firm.ivy.send(Server.inspection.set_mark(firm.door, walk, :passed, none)) fails e
      and e.message == "This visit has been finished or discarded."
  })
}

test "a visit isn't finished if nothing was seen, or from a screen that's out of date" {
  play(() => {
    firm = Company()
    walk = firm.begin_visit(firm.depot, [(firm.door, :not_seen)])
    expect firm.finish_visit(walk) fails e and e.message.contains("at least one item")

    seen = seen_marks(firm.ivy, firm.depot)
    firm.ivy.send(Server.inspection.set_mark(firm.door, walk, :passed, none))
    expect firm.ivy.send(Server.inspection.finish(walk, seen)) fails e
      and e.code == "changed_elsewhere"
  })
}

test "a visit is one inspector's until a colleague takes it over" {
  play(() => {
    (firm, (ian, _)) = (Company(), invited("ian", :inspector))
    walk = firm.begin_visit(firm.depot, [(firm.door, :failed)])
    expect ian.send(Server.inspection.set_mark(firm.door, walk, :passed, none)) fails e
      and e.message == "ivy has this visit. Take it over to carry on."
    expect ian.send(Server.inspection.discard(walk)) fails e and e.kind is :forbidden

    ian.send(Server.inspection.take_over(walk))
    expect ian.send(Server.inspection.sheet(firm.depot)).lines[0].mark == :failed
    expect firm.finish_visit(walk) fails e and e.kind is :forbidden
  })
}

test "two inspectors who start at once get the same visit, and one of them has it" {
  play(() => {
    firm = Company()
    inspectors = [copy firm.ivy, invited("ian", :inspector).0]
    simulate(only: [], () => {
      walks = tasks.map_index(2, i => inspectors[i].send(Server.inspection.start(firm.depot)))
      expect walks[0] == walks[1]
      expect inspectors.count(it => it.send(Server.inspection.sheet(firm.depot)).is_mine) == 1
    })
  })
}

test "nobody but an inspector can inspect, and nobody can at an archived site" {
  play(() => {
    firm = Company()
    walk = firm.begin_visit(firm.depot, [])
    for other in [copy firm.mo, copy firm.admin] {
      expect other.send(Server.inspection.start(firm.depot)) fails e
        and e.message == "Only an inspector can do that."
      expect other.send(Server.inspection.take_over(walk)) fails e and e.kind is :forbidden
    }

    firm.change_site(firm.mill, site => { site.is_archived = true })
    expect firm.begin_visit(firm.mill, []) fails e and e.message == "This site has been archived."
  })
}

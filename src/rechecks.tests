// Who can start a recheck, what it lists and what its marks do.
import calls { Seen }
import tasks
import time
import server/scenarios { checkpoint }
import ../share/standing { Mark }
import ../share/visit_kind { VisitKind }
import ./fixes
import ./inspection
import ./main { play }
import ./repeats
import ./reports
import ./sites
import ./helpers/accounts { invited }
import ./helpers/company { Company, wait_until_march }
import ./helpers/inspecting { add_note }
import ./helpers/mailbox { mails }

with scenarios

fn listed_titles(firm: Company) -> List<Text> {
  firm.ivy.send(Server.inspection.sheet(firm.depot)).lines.map(line => copy line.stop.title)
}

fn reported_titles(firm: Company, number: Int) -> List<Text> {
  firm.mo.send(Server.reports.report(firm.depot, number)).entries.map(entry => copy entry.title)
}

fn has_visit_under_way(firm: Company) -> Bool {
  firm.mo.send(Server.sites.detail(firm.depot)).summary.under_way is not none
}

test "a recheck lists the claimed fixes, and a routine item is neither marked nor reported" {
  play(() => {
    firm = Company.with_two_fixes()
    walk =
      firm.begin_visit(firm.depot, [(firm.door, :passed), (firm.alarm, :passed)], kind: :recheck)
    expect listed_titles(firm) == ["Fire door", "Alarm"]
    marking = Server.inspection.set_mark(firm.fridge, walk, each(:passed, :failed, :not_seen), none)
    expect firm.ivy.send(marking) fails e and e.message == "That item isn't on this recheck."
    add_note(firm.ivy, walk, firm.fridge, "A note doesn't get it into the report")

    firm.finish_visit(walk)
    expect firm.mo.send(Server.sites.detail(firm.depot)).faults.is_empty()
    expect reported_titles(firm, 2) == ["Fire door", "Alarm"]
  })
}

test "an open fault with no fix is on a recheck too, below the claimed ones" {
  play(() => {
    firm = Company.with_two_faults()
    firm.fix(firm.alarm, "New battery")
    walk = firm.begin_visit(firm.depot, [(firm.alarm, :passed)], kind: :recheck)
    expect listed_titles(firm) == ["Alarm", "Fire door"]

    firm.finish_visit(walk)
    expect reported_titles(firm, 2) == ["Alarm", "Fire door"]
    expect firm.fault(firm.door).label is :new and firm.fault(firm.door).failures == 1
  })
}

test "a fix that fails its recheck is a failed repair, which keeps its deadline and is mailed" {
  play(() => {
    firm = Company.with_two_fixes()
    (deadline, since) = (firm.fault(firm.door).deadline, checkpoint())
    firm.recheck([(firm.door, :failed), (firm.alarm, :passed)])

    door = firm.fault(firm.door)
    expect door.label is :lingering and door.is_failed_repair
    expect door.severity is :critical and door.flag == :late
    expect door.deadline == deadline and "{deadline}".starts_with("2027-03-02T09:00")
    expect mails(since) == ["mo: Fire door"]
    ranked = firm.mo.send(Server.repeats.by_site())
    expect ranked[0].repeats.map(repeat => repeat.standing.setbacks()) == [1]
  })
}

test "the full visit after a recheck lists everything, and a fault that was rechecked can return" {
  play(() => {
    firm = Company.with_two_fixes()
    firm.recheck([(firm.door, :passed), (firm.alarm, :passed)])
    wait_until_march(10, "09:00")
    walk = firm.begin_visit(firm.depot, [(firm.door, :failed)])
    expect firm.ivy.send(Server.inspection.sheet(firm.depot)).number == 3
    expect listed_titles(firm) == ["Fire door", "Alarm", "Fridge"]
    firm.finish_visit(walk)
    expect firm.fault(firm.door).label is :returned
  })
}

// Both sites have the same three faults, and only the door has a fix waiting.
test "each mark does to its fault on a recheck just what it does on a full visit" {
  set_time_limit(2m)
  play(() => {
    firm = Company()
    firm.change_site(firm.mill, site => site.manager_ids.push(firm.mo_id))
    site_ids: List<Text> = [firm.depot, firm.mill]
    for site_id in site_ids {
      firm.visit(site_id, [(firm.door, :failed), (firm.alarm, :failed), (firm.fridge, :failed)])
      firm.mo.send(Server.fixes.record(site_id, firm.door, Seen.of(1), "New hinge"))
    }

    wait_until_march(3, "09:00")
    marks: List<(Text, Mark)> = [
      (firm.door, each(Mark.all)),
      (firm.alarm, each(Mark.all)),
      (firm.fridge, :failed),
    ]
    for index, kind in VisitKind.all {
      walk = firm.begin_visit(site_ids[index], marks, kind: kind)
      firm.rate(walk, firm.fridge, :critical)
      firm.finish_visit(walk)
    }

    expect states_of_faults(firm, firm.depot) == states_of_faults(firm, firm.mill)
  })
}

// Deadlines are given by their dates, since the two sites' visits are a moment apart.
fn states_of_faults(firm: Company, site_id: Str) -> List<Text> {
  firm.mo.send(Server.sites.detail(site_id)).faults.map(fault => {
    label = "{fault.label.title} {fault.is_failed_repair} {fault.failures}"
    due = "{fault.severity.title} {time.date(fault.deadline)}"
    "{fault.title}: {label}, {due}, {fault.fix?.note else ""}, {fault.last_fix?.note else ""}"
  })
}

test "only an inspector starts a recheck, and only at a site where a fix is waiting" {
  play(() => {
    firm = Company.with_two_faults()
    starting = Server.inspection.start(firm.depot, :recheck)
    expect firm.ivy.send(starting) fails e and e.message.starts_with("No fix is waiting")

    firm.claim_two_fixes()
    for other in [copy firm.mo, copy firm.admin] {
      expect other.send(starting) fails e and e.message == "Only an inspector can do that."
    }

    expect firm.begin_visit(firm.mill, [], kind: :recheck) fails e
      and e.message.starts_with("No fix is waiting")
    firm.change_site(firm.depot, site => { site.is_archived = true })
    expect firm.ivy.send(starting) fails e and e.message == "This site has been archived."
    expect not has_visit_under_way(firm)
  })
}

test "asking for a recheck opens the full visit that's under way, even with no fix waiting" {
  play(() => {
    firm = Company.with_two_faults()
    if each(true, false) { firm.claim_two_fixes() }
    walk = firm.begin_visit(firm.depot, [])
    expect firm.begin_visit(firm.depot, [], kind: :recheck) == walk
    expect listed_titles(firm) == ["Fire door", "Alarm", "Fridge"]
  })
}

test "two inspectors who start different kinds at once both get the one that came first" {
  play(() => {
    firm = Company.with_new_hinge()
    inspectors = [copy firm.ivy, invited("ian", :inspector).0]
    kinds = [VisitKind.recheck, :full]
    simulate(only: [], () => {
      walks =
        tasks.map_index(2, i => inspectors[i].send(Server.inspection.start(firm.depot, kinds[i])))
      expect walks[0] == walks[1]
      sheet = firm.ivy.send(Server.inspection.sheet(firm.depot))
      expect sheet.lines.size == if sheet.is_mine { 1 } else { 3 }
    })
  })
}

test "of a recheck and a withdrawal of its only fix that race, just one is saved" {
  play(() => {
    firm = Company.with_new_hinge()
    starting = Server.inspection.start(firm.depot, :recheck)
    withdrawing =
      Server.fixes.withdraw(firm.depot, firm.door, firm.fault(firm.door).fix?.id else "")
    simulate(only: [], () => {
      are_saved = tasks.map_index(2, i => {
        reply = if i == 0 { firm.ivy.post_call(starting) } else { firm.mo.post_call(withdrawing) }
        reply.status() == 200
      })

      expect are_saved[0] != are_saved[1]
      expect has_visit_under_way(firm) == are_saved[0]
      expect (firm.fault(firm.door).fix is not none) == are_saved[0]
    })
  })
}

// How a failure gets its rating, and keeps it.
import tasks
import test_tabs
import server/scenarios { kill, start }
import ../share/standing { Mark }
import ../share/urgency { Severity }
import ./inspection { WalkId }
import ./main { play }
import ./photos
import ./reports
import ./helpers/accounts { invited }
import ./helpers/company { Company }
import ./helpers/inspecting { add_note, seen_marks, upload }
import ./helpers/screens { has_warning, ratings, start_visit }

with scenarios

fn door_rating(firm: Company) -> Severity? {
  lines = firm.ivy.send(Server.inspection.sheet(firm.depot)).lines
  (lines.first_where(line => line.stop.item_id == firm.door) else panic("it isn't listed")).rating
}

fn mark_door(firm: Company, mark: Mark) -> WalkId {
  firm.begin_visit(firm.depot, [(firm.door, mark)])
}

test "a failure starts with its open fault's severity, or else as Major" {
  play(() => {
    (firm, severity) = (Company(), each(Severity.critical, :minor))
    walk = mark_door(firm, :failed)
    expect door_rating(firm) == :major
    firm.rate(walk, firm.door, severity)
    firm.finish_visit(walk)

    firm.visit(firm.depot, [(firm.door, :not_seen), (firm.alarm, :passed)])
    _ = mark_door(firm, :failed)
    expect door_rating(firm) == severity
    firm.finish_visit(mark_door(firm, :passed))
    _ = mark_door(firm, :failed)
    expect door_rating(firm) == :major
  })
}

test "tapping Failed again keeps the rating, and any other mark drops it" {
  play(() => {
    (firm, mark) = (Company.with_three_faults(), each(Mark.all))
    firm.rate(mark_door(firm, :failed), firm.door, :minor)
    _ = mark_door(firm, mark)
    expect door_rating(firm) == if mark is :failed { some(:minor) } else { none }
    _ = mark_door(firm, :failed)
    expect door_rating(firm) == if mark is :failed { :minor } else { :critical }
  })
}

test "a rating outlasts a note, a photo, a restart and a takeover, and goes in the report" {
  play(() => {
    (firm, (ian, _)) = (Company(), invited("ian", :inspector))
    walk = firm.begin_visit(firm.depot, [(firm.door, :failed), (firm.alarm, :passed)])
    firm.rate(walk, firm.door, :critical)
    add_note(firm.ivy, walk, firm.door, "Chained shut")
    firm.ivy.send(Server.photos.add(walk, firm.door, upload()))
    kill()
    start([])
    ian.send(Server.inspection.take_over(walk))
    expect firm.rate(walk, firm.door, :minor) fails e and e.kind is :forbidden

    _ = ian.send(Server.inspection.finish(walk, seen_marks(ian, firm.depot)))
    entries = firm.mo.send(Server.reports.report(firm.depot, 1)).entries
    expect entries.map(entry => entry.step.rating) == [some(:critical), none, none]
  })
}

test "only a failure is rated, and only until its visit is finished" {
  play(() => {
    firm = Company()
    walk =
      firm.begin_visit(firm.depot, [(firm.door, :failed), (firm.alarm, each(:passed, :not_seen))])
    for item_id in [firm.alarm, firm.fridge] {
      expect firm.rate(walk, item_id, :critical) fails e
        and e.message == "Only a failure can be rated. Mark this item again."
    }

    firm.finish_visit(walk)
    _ = mark_door(firm, :failed)
    expect firm.rate(walk, firm.door, :critical) fails e
      and e.message == "This visit has been finished or discarded."
  })
}

test "rerating neither blames a fix that came after the mark, nor lets off one that came before" {
  play(() => {
    (firm, is_claimed_first) = (Company.with_three_faults(), each(true, false))
    if is_claimed_first { firm.fix(firm.door, "New hinge") }
    walk = mark_door(firm, :failed)
    if not is_claimed_first { firm.fix(firm.door, "New hinge") }
    firm.rate(walk, firm.door, :minor)
    firm.finish_visit(walk)

    door = firm.fault(firm.door)
    expect door.severity is :minor and door.is_failed_repair == is_claimed_first
    expect (door.fix is none) == is_claimed_first
  })
}

test "a visit isn't finished from a screen that shows another rating" {
  play(() => {
    firm = Company()
    walk = mark_door(firm, :failed)
    seen = seen_marks(firm.ivy, firm.depot)
    firm.rate(walk, firm.door, :minor)
    expect firm.ivy.send(Server.inspection.finish(walk, seen)) fails e
      and e.code == "changed_elsewhere"
  })
}

test "of a rerating and a finish that race, just one is saved" {
  play(() => {
    firm = Company()
    walk = mark_door(firm, :failed)
    finishing = Server.inspection.finish(walk, seen_marks(firm.ivy, firm.depot))
    rating = Server.inspection.rate(firm.door, walk, :minor)
    simulate(only: [], () => {
      are_saved = tasks.map_index(2, i => {
        reply = if i == 0 { firm.ivy.post_call(finishing) } else { firm.ivy.post_call(rating) }
        reply.status() == 200
      })

      expect are_saved[0] != are_saved[1]
      if are_saved[0] {
        expect firm.fault(firm.door).severity is :major
      } else {
        expect door_rating(firm) == :minor
      }
    })
  })
}

test "a failed line offers the three ratings, with or without a signal" with test_tabs {
  play(() => {
    tab = start_visit(Company.with_three_faults())
    tab.set_network(each(:ok, :offline))
    expect ratings(tab).is_empty()
    for (button, shown) in [
      ("Failed", "Minor"),
      ("Critical", "Critical"),
      ("Failed", "Critical"),
      ("Not seen", ""),
      ("Failed", "Minor"),
      ("Major", "Major"),
    ] {
      tab.click("Fridge: {button}")
      expect ratings(tab).join("") == shown and not has_warning(tab)
    }
  })
}

test "a colleague sees a rating, and can't change it" with test_tabs {
  play(() => {
    firm = Company()
    firm.rate(firm.begin_visit(firm.depot, [(firm.door, :failed)]), firm.door, :minor)
    tab = invited("ian", :inspector).0.open_tab("/sites/{firm.depot}/inspect")
    expect ratings(tab) == ["Minor"] and tab.is_disabled("Fire door: Critical")
  })
}

// These run whole histories through the real server, and compare its labels with a plain model's.
import calls { Seen }
import tasks
import server/scenarios
import ./fixes
import ./inspection
import ./main { play }
import ./reports
import ./sites
import ./timelines
import ./helpers/company { Company }
import ./helpers/inspecting { seen_marks }

with scenarios

type DoorEvent = visit(Mark) | claim_fix

// Reads the label off the passes and failures so far, which are written as in "fpf".
fn expected_label(seen: Str) -> standing.Label? {
  earlier = try seen.strip_suffix("f")
  if earlier.ends_with("f") { return :lingering }
  if earlier.contains("f") { :returned } else { :new }
}

test "any sequence of visits and claims gives the labels that the brief asks for" (
  events: [DoorEvent; 10],
) {
  set_time_limit(5m)
  play(() => {
    firm = Company()
    var seen = "", is_claimed = false, failed_repairs = 0
    for event in events {
      match event {
        :claim_fix => {
          if is_claimed or not seen.ends_with("f") { continue }
          firm.fix(firm.door, "Mended")
          is_claimed = true
        }
        :visit(mark) => {
          firm.visit(firm.depot, [(firm.door, mark), (firm.alarm, :passed)])
          if mark is :failed and is_claimed { failed_repairs += 1 }
          if mark is not :not_seen {
            seen.add(if mark is :failed { "f" } else { "p" })
            is_claimed = false
          }
        }
      }

      open = firm.mo.send(Server.sites.detail(firm.depot)).faults
      expect open.first()?.label == expected_label(seen)
      expect (open.first()?.fix is not none) == is_claimed
    }

    timeline = firm.mo.send(Server.timelines.of_item(firm.depot, firm.door))
    expect timeline.standing.failed_repairs == failed_repairs
  })
}

test "a fix that races a passing visit is either recorded by it or refused" {
  play(() => {
    firm = Company()
    firm.visit(firm.depot, [(firm.door, :failed)])
    walk = firm.begin_visit(firm.depot, [(firm.door, :passed)])
    finishing = Server.inspection.finish(walk, seen_marks(firm.ivy, firm.depot))
    recording = Server.fixes.record(firm.depot, firm.door, Seen.of(1), "Oiled it")
    simulate(only: [], () => {
      replies = tasks.map_index(2, i => if i == 0 {
        firm.mo.post_call(recording)
      } else {
        firm.ivy.post_call(finishing)
      })

      timeline = firm.mo.send(Server.timelines.of_item(firm.depot, firm.door))
      expect timeline.standing.label is none and timeline.waiting_fix is none
      expect (timeline.entries[0].entry.fix is not none) == (replies[0].status() == 200)
    })
  })
}

test "a visit is saved whole and once, even if the server crashes or its disk fails" {
  set_time_limit(5m)
  play(() => {
    firm = Company()
    firm.visit(firm.depot, [(firm.door, :failed)])
    firm.fix(firm.door, "Oiled it")
    walk = firm.begin_visit(firm.depot, [(firm.door, :failed)])
    finishing = Server.inspection.finish(walk, seen_marks(firm.ivy, firm.depot))
    same_call = firm.ivy.with_header("idempotency-key", "finish")
    _ = simulate(() => same_call.post_call(finishing))

    expect same_call.send(finishing) == 2
    expect firm.mo.send(Server.reports.list(firm.depot)).size == 2
    expect firm.fault(firm.door).is_failed_repair and firm.fault(firm.door).fix is none
  })
}

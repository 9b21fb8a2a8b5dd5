// The passes that mustn't close a fault.
import test_tabs { css }
import server/scenarios { kill, start, wait }
import ../share/standing { Mark }
import ./inspection { WalkId }
import ./main { play }
import ./photos
import ./reports
import ./sites
import ./helpers/accounts { invited }
import ./helpers/company { Company }
import ./helpers/inspecting { add_note, seen_marks, upload }
import ./helpers/screens { finish, flagged_lines, take_over, try_to_finish }

with scenarios, test_tabs

const is_own_fix = "You claimed this fix, so only another inspector can pass it."

const door_is_stale =
  "A pass on an open fault is good for seven days. Mark these again: Fire door (Hall)."

test "a manager who is made an inspector can't pass their own fix, and a colleague can" {
  play(() => {
    firm = Company.with_new_hinge()
    fix_id = firm.fault(firm.door).fix?.id
    firm.set_role(firm.mo_id, :inspector)
    walk = firm.mo.send(Server.inspection.start(firm.depot))
    for shown_id in [fix_id, none] {
      expect firm.mo.send(Server.inspection.set_mark(firm.door, walk, :passed, shown_id)) fails e
        and e.message == is_own_fix
    }

    tab = firm.mo.open_tab("/sites/{firm.depot}/inspect")
    expect tab.is_disabled("Fire door: Passed") and tab.texts(css(".line .alert")) == [is_own_fix]
    if each(false, true) { tab.click("Fire door: Not seen") }
    tab.click("Alarm: Passed")
    try_to_finish(tab)
    door = firm.fault(firm.door)
    expect door.trail[1].mark == :not_seen and door.label is :new and door.fix?.note == "New hinge"

    firm.visit(firm.depot, [(firm.door, :passed)])
    entry = copy firm.mo.send(Server.reports.report(firm.depot, 3)).entries[0]
    expect entry.closed_fault and entry.fix?.note == "New hinge"
  })
}

test "they can fail their own fix, which is then a failed repair" {
  play(() => {
    firm = Company.with_new_hinge()
    firm.set_role(firm.mo_id, :inspector)
    tab = firm.mo.open_tab("/sites/{firm.depot}")
    for control in ["Start a visit", "Fire door: Failed"] { tab.click(control) }
    try_to_finish(tab)
    expect firm.fault(firm.door).is_failed_repair
  })
}

test "they can't finish a colleague's visit in which their fix is passed" {
  play(() => {
    firm = Company.with_new_hinge()
    walk = firm.begin_visit(firm.depot, [(firm.door, :passed), (firm.alarm, :passed)])
    firm.set_role(firm.mo_id, :inspector)
    tab = firm.mo.open_tab("/sites/{firm.depot}/inspect")
    take_over(tab)
    expect flagged_lines(tab) == ["Fire door"]
    try_to_finish(tab)
    expect tab.has_text(css("body"), "have another inspector take over: Fire door (Hall).")

    firm.ivy.send(Server.inspection.take_over(walk))
    firm.finish_visit(walk)
    expect firm.mo.send(Server.sites.detail(firm.depot)).faults.is_empty()
  })
}

test "that refusal names each item, even if its fix was claimed after the pass" {
  play(() => {
    firm = Company.with_new_hinge()
    firm.visit(firm.depot, [(firm.fridge, :failed)])
    walk = firm.begin_visit(firm.depot, [(firm.door, :passed), (firm.fridge, :passed)])
    firm.fix(firm.fridge, "New seal")
    firm.set_role(firm.mo_id, :inspector)
    firm.mo.send(Server.inspection.take_over(walk))
    expect firm.mo.send(Server.inspection.finish(walk, seen_marks(firm.mo, firm.depot))) fails e
      and e.message.ends_with(": Fire door (Hall), Fridge (Kitchen).")
  })
}

// Ivy passes the door and the alarm, and fails the fridge.
fn mark_all_three(firm: Company) -> WalkId {
  firm.begin_visit(firm.depot, [
    (firm.door, :passed),
    (firm.alarm, :passed),
    (firm.fridge, :failed),
  ])
}

fn expect_door_closed_and_fridge_new(firm: Company) {
  entries = firm.mo.send(Server.reports.report(firm.depot, 2)).entries
  expect entries.map(it => (it.step.mark, it.closed_fault, it.step.standing.label)) == [
    (some(:passed), true, none),
    (some(:passed), false, none),
    (some(:failed), false, some(:new)),
  ]
}

test "a pass closes its fault 167 hours later" {
  play(() => {
    firm = Company.with_new_hinge()
    walk = mark_all_three(firm)
    wait(167h)
    firm.finish_visit(walk)
    expect_door_closed_and_fridge_new(firm)
  })
}

type Interlude = nothing | note | photo | other_mark | restart | takeover

test "after 169 hours it has to be marked again, whatever else is done" {
  set_time_limit(2m)
  play(() => {
    (firm, (ian, _)) = (Company.with_new_hinge(), invited("ian", :inspector))
    walk = mark_all_three(firm)
    wait(169h)
    interlude = each(Interlude.all)
    match interlude {
      :nothing => {}
      :note => add_note(firm.ivy, walk, firm.door, "Closes fully")
      :photo => firm.ivy.send(Server.photos.add(walk, firm.door, upload()))
      :other_mark => _ = firm.begin_visit(firm.depot, [(firm.alarm, :passed)])
      :restart => {
        kill()
        start([])
      }
      :takeover => ian.send(Server.inspection.take_over(walk))
    }

    inspector = if interlude is :takeover { ian } else { firm.ivy }
    tab = inspector.open_tab("/sites/{firm.depot}/inspect")
    expect flagged_lines(tab) == ["Fire door"]
    expect tab.is_visible("This pass is more than seven days old. Mark this item again.")
    try_to_finish(tab)
    expect tab.has_text(css("body"), door_is_stale)

    tab.click("Fire door: Passed")
    expect flagged_lines(tab).is_empty()
    try_to_finish(tab)
    expect_door_closed_and_fridge_new(firm)
  })
}

test "a pass goes stale on a screen that's left open, and any new mark clears that" {
  set_time_limit(2m)
  play(() => {
    firm = Company.with_new_hinge()
    _ = mark_all_three(firm)
    wait(168h - 1m)
    tab = firm.ivy.open_tab("/sites/{firm.depot}/inspect")
    expect flagged_lines(tab).is_empty()
    wait(70s)
    expect flagged_lines(tab) == ["Fire door"]

    mark = each(Mark.all)
    tab.click("Fire door: {mark.title}")
    try_to_finish(tab)
    expect firm.mo.send(Server.reports.report(firm.depot, 2)).entries[0].step.mark == mark
  })
}

test "a pass counts from when it's marked, and not from the start of its visit" {
  play(() => {
    firm = Company.with_new_hinge()
    _ = firm.begin_visit(firm.depot, [])
    wait(200h)
    walk = firm.begin_visit(firm.depot, [(firm.door, :passed)])
    wait(100h)
    firm.finish_visit(walk)
    expect firm.mo.send(Server.sites.detail(firm.depot)).faults.is_empty()
  })
}

test "a pass on their own fix is refused first, and then a stale one" {
  play(() => {
    firm = Company.with_two_faults()
    firm.fix(firm.door, "New hinge")
    _ = firm.begin_visit(firm.depot, [(firm.door, :passed), (firm.alarm, :passed)])
    firm.set_role(firm.mo_id, :inspector)
    wait(169h)
    tab = firm.mo.open_tab("/sites/{firm.depot}/inspect")
    take_over(tab)
    finish(tab)
    expect tab.is_visible(
      "You can't finish with a pass on your own fix. Change these marks, or have another inspector take over: Fire door (Hall)."
    )

    tab.click("Fire door: Not seen")
    finish(tab)
    expect tab.is_visible(
      "A pass on an open fault is good for seven days. Mark these again: Alarm (Hall)."
    )

    tab.click("Alarm: Passed")
    finish(tab)
    expect tab.texts(css("main h2, .entries strong"))[..4]
      == ["Not seen, so still open", "Fire door", "Closed by this visit", "Alarm"]
  })
}

import tasks
import test_tabs { BrowserTab, css }
import server/scenarios { wait }
import ../share/standing
import ./inspection
import ./main { play }
import ./sites
import ./helpers/accounts { invited }
import ./helpers/company { Company }
import ./helpers/screens { badges }

with scenarios

const is_under_way = "A fix can't be withdrawn while a visit is under way."

fn waiting_fix(firm: Company) -> ShownFix? { firm.fault(firm.door).fix }

test "a claimed fix leaves the fault open until an inspector passes it" with test_tabs {
  play(() => {
    firm = Company.with_failed_door()
    tab = firm.mo.open_tab("/sites/{firm.depot}")
    tab.click("Record a fix for Fire door")
    tab.type("What was done?", " ")
    tab.click("Record fix")
    expect tab.is_visible("Say what was done, in up to 1,000 characters.")
    tab.type("What was done?", "New hinge")
    tab.click("Record fix")
    expect badges(tab) == ["New"]

    firm.visit(firm.depot, [(firm.door, :not_seen), (firm.alarm, :passed)])
    expect badges(tab) == ["New"]
    expect tab.texts(css(".fix")) == ["Fix claimed by mo on Mar 1, 2027 New hinge"]

    firm.visit(firm.depot, [(firm.door, :passed)])
    expect badges(tab).is_empty()
    firm.visit(firm.depot, [(firm.door, :failed)])
    expect badges(tab) == ["Returned"] and tab.count(css(".fix")) == 0
  })
}

test "a fix that fails its check is a failed repair, just once" with test_tabs {
  play(() => {
    firm = Company.with_failed_door()
    tab = firm.mo.open_tab("/sites/{firm.depot}")
    firm.fix(firm.door, "Oiled it")
    firm.visit(firm.depot, [(firm.door, :failed)])
    expect badges(tab) == ["Lingering Failed repair"]
    expect tab.is_enabled("Record a fix for Fire door")
    firm.visit(firm.depot, [(firm.door, :failed)])
    expect badges(tab) == ["Lingering"]
  })
}

fn last_fixes(tab: BrowserTab) -> List<Text> {
  wait(1s)
  tab.texts(css(".last-fix .note"))
}

test "only a returned fault or a failed repair shows the last fix that was recorded"
    with test_tabs {
  play(() => {
    firm = Company.with_failed_door()
    tab = firm.mo.open_tab("/sites/{firm.depot}")
    for mark in [standing.Mark.passed, :failed] { firm.visit(firm.depot, [(firm.door, mark)]) }
    expect badges(tab) == ["Returned"] and last_fixes(tab).is_empty()

    for note in ["Oiled it", "Planed it"] {
      firm.fix(firm.door, note)
      expect not last_fixes(tab).has(note)
      firm.visit(firm.depot, [(firm.door, :failed)])
      expect last_fixes(tab) == [note]
    }

    firm.visit(firm.depot, [(firm.door, :failed)])
    expect last_fixes(tab).is_empty()
    for mark in [standing.Mark.passed, :failed] { firm.visit(firm.depot, [(firm.door, mark)]) }
    expect last_fixes(tab) == ["Planed it"]
  })
}

test "a fix that the inspector wasn't shown isn't blamed, and waits for the next visit" {
  play(() => {
    firm = Company.with_failed_door()
    walk = firm.begin_visit(firm.depot, [(firm.door, :failed)])
    firm.fix(firm.door, "Oiled it")
    if each(false, true) {
      // The mark is sent again from a screen that's behind.
      firm.ivy.send(
        Server.inspection.set_mark(firm.door, walk, :failed, each(none, some("another")))
      )
    }

    firm.finish_visit(walk)
    expect not firm.fault(firm.door).is_failed_repair and waiting_fix(firm)?.note == "Oiled it"
  })
}

test "a fix that's claimed after a pass is marked doesn't outlive the fault" {
  play(() => {
    firm = Company.with_failed_door()
    walk = firm.begin_visit(firm.depot, [(firm.door, :passed)])
    firm.fix(firm.door, "Oiled it")
    firm.finish_visit(walk)
    firm.visit(firm.depot, [(firm.door, :failed)])
    expect not firm.fault(firm.door).is_failed_repair and waiting_fix(firm) is none
  })
}

test "a manager withdraws a fix, but not once the inspector has checked it" with test_tabs {
  play(() => {
    firm = Company.with_failed_door()
    firm.fix(firm.door, "Wrong door")
    first = waiting_fix(firm) else never
    tab = firm.mo.open_tab("/sites/{firm.depot}")
    tab.click("Withdraw the fix for Fire door")
    tab.click("Withdraw")
    expect waiting_fix(firm) is none

    firm.fix(firm.door, "Oiled it")
    expect firm.mo.send(Server.fixes.withdraw(firm.depot, firm.door, first.id)) fails e
      and e.message == "That fix has already been checked or withdrawn."
    _ = firm.begin_visit(firm.depot, [(firm.door, :failed)])
    second = waiting_fix(firm) else never
    expect firm.mo.send(Server.fixes.withdraw(firm.depot, firm.door, second.id)) fails e
      and e.message == is_under_way
  })
}

test "a fix isn't withdrawn during a visit, even from a screen that's older" with test_tabs {
  play(() => {
    firm = Company.with_new_hinge()
    tab = firm.mo.open_tab("/sites/{firm.depot}")
    tab.click("Withdraw the fix for Fire door")
    _ = firm.begin_visit(firm.depot, [])
    tab.click("Withdraw")
    expect tab.has_text(css("body"), is_under_way)
    expect tab.is_disabled("Withdraw the fix for Fire door")
    expect tab.is_visible("It can't be withdrawn while a visit is under way.")

    firm.visit(firm.depot, [(firm.door, :failed)])
    standing = firm.fault(firm.door).trail[1].standing
    expect standing.label == :lingering and standing.failed_repairs == 1
  })
}

test "a fix that's still waiting can be withdrawn once the visit has ended" with test_tabs {
  play(() => {
    (firm, is_claimed_first) = (Company.with_failed_door(), each(true, false))
    _ = firm.begin_visit(firm.mill, [])  // A visit to another site makes no difference.
    if is_claimed_first { firm.fix(firm.door, "New hinge") }
    walk = firm.begin_visit(firm.depot, [(firm.alarm, :passed)])
    if not is_claimed_first { firm.fix(firm.door, "New hinge") }
    fix = waiting_fix(firm) else never
    expect firm.mo.send(Server.fixes.withdraw(firm.depot, firm.door, fix.id)) fails e
      and e.message == is_under_way

    tab = firm.mo.open_tab("/sites/{firm.depot}")
    if each(true, false) {
      firm.finish_visit(walk)
    } else {
      firm.ivy.send(Server.inspection.discard(walk))
    }

    wait(2s)
    expect not tab.screen().contains("under way")
    tab.click("Withdraw the fix for Fire door")
    tab.click("Withdraw")
    expect waiting_fix(firm) is none
  })
}

test "a fix isn't taken from a screen that has missed a visit" {
  play(() => {
    firm = Company.with_failed_door()
    late = Server.fixes.record(firm.depot, firm.door, Seen.of(1), "Oiled it")
    firm.visit(firm.depot, [(firm.door, :failed)])
    expect firm.mo.send(late) fails e and e.message.contains("just failed again")
    firm.visit(firm.depot, [(firm.door, :passed)])
    expect firm.mo.send(late) fails e and e.message.contains("no open fault")
  })
}

test "only the site's manager is offered a fix to record, or can record one" with test_tabs {
  play(() => {
    firm = Company.with_failed_door()
    recording = Server.fixes.record(firm.depot, firm.door, Seen.of(1), "Oiled it")
    expect invited("max").0.send(recording) fails e and e.kind is :not_found
    for other in [copy firm.ivy, copy firm.admin] {
      expect other.open_tab("/sites/{firm.depot}").count(css(".fault button")) == 0
      expect other.send(recording) fails e and e.message == "Only the site's manager can do that."
    }

    firm.change_site(firm.depot, site => { site.is_archived = true })
    expect firm.mo.send(recording) fails e and e.message == "This site has been archived."
  })
}

test "of two managers who record a fix at once, just one succeeds" {
  play(() => {
    (firm, (max, max_id)) = (Company.with_failed_door(), invited("max"))
    firm.change_site(firm.depot, site => site.manager_ids.push(max_id))
    managers = [copy firm.mo, max]
    recording = Server.fixes.record(firm.depot, firm.door, Seen.of(1), "Oiled it")
    simulate(only: [], () => {
      replies = tasks.map_index(2, i => managers[i].post_call(recording))
      expect replies.count(reply => reply.status() == 200) == 1
      expect replies.count(reply => reply.contains("has already recorded a fix")) == 1
    })
  })
}

test "a fix's id doesn't count one that another site had at the same instant" {
  play(() => {
    (firm, (max, max_id)) = (Company.with_failed_door(), invited("max"))
    firm.change_site(firm.mill, site => site.manager_ids.push(max_id))
    firm.visit(firm.mill, [(firm.door, :failed)])
    (managers, site_ids) = ([copy firm.mo, max], [copy firm.depot, copy firm.mill])
    simulate(only: [], () => {
      starts = tasks.map_index(2, i => {
        managers[i].send(Server.fixes.record(site_ids[i], firm.door, Seen.of(1), "Oiled it"))
        id = managers[i].send(Server.sites.detail(site_ids[i])).faults[0].fix?.id else never
        id.first_bytes(14).parse_digits(16) else never
      })

      expect (starts[0] - starts[1]).abs() > 1
    })
  })
}

test "a fix that's withdrawn just as a visit starts is either gone or a failed repair" {
  play(() => {
    firm = Company.with_failed_door()
    firm.fix(firm.door, "Oiled it")
    fix = waiting_fix(firm) else never
    simulate(only: [], () => {
      replies = tasks.map_index(2, i => if i == 0 {
        firm.mo.post_call(Server.fixes.withdraw(firm.depot, firm.door, fix.id))
      } else {
        firm.ivy.post_call(Server.inspection.start(firm.depot))
      })

      firm.visit(firm.depot, [(firm.door, :failed)])
      is_withdrawn = replies[0].status() == 200
      expect is_withdrawn or replies[0].contains(is_under_way)
      expect firm.fault(firm.door).is_failed_repair != is_withdrawn and waiting_fix(firm) is none
    })
  })
}

test "a fix is recorded, whatever the network does" with test_tabs {
  play(() => {
    firm = Company.with_failed_door()
    tab = firm.mo.open_tab("/sites/{firm.depot}")
    tab.click("Record a fix for Fire door")
    tab.type("What was done?", "New hinge")
    tab.set_network(each(:lost_request(1), :lost_reply(1), :repeat(5s)))
    tab.click("Record fix")
    wait(45s)
    expect waiting_fix(firm)?.note == "New hinge" and not tab.is_visible("Record fix")
  })
}

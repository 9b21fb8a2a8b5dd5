// Nobody learns what isn't theirs to see. Each test plays a scene twice, changing only a secret,
// and fails if any route then sends an outsider something different.
import calls { Seen }
import server/scenarios { Reply, TestClient, anonymous }
import server/two_worlds
import ./fixes
import ./inspection { WalkId }
import ./main { play }
import ./people
import ./photos
import ./sites
import ./standard_checklist
import ./timelines
import ./helpers/accounts { invited, signed_in }
import ./helpers/company { Company }
import ./helpers/inspecting { add_note, upload }

with scenarios

test "only an admin can tell what someone's email address is" {
  set_time_limit(5m)
  two_worlds.run(play, worlds => {
    (admin, (bo, _)) = (signed_in("admin"), invited("bo"))
    _ = worlds.secretly_either(
      owner: admin,
      outsiders: [bo, anonymous()],
      () => admin.post_call(Server.people.invite("Ann", "ann@example.com", :manager)),
      () => admin.post_call(Server.people.invite("Ann", "amy@example.com", :manager)),
    )
    try_awkward_calls(bo, WalkId { site_id: "1", id: "1" }, "1")
  })
}

test "a manager can't tell what has been found at another site" {
  set_time_limit(10m)
  two_worlds.run(play, worlds => {
    firm = Company()
    firm.visit(firm.depot, [(firm.door, :failed)])
    walk = firm.begin_visit(firm.mill, [])
    _ = worlds.secretly_either(
      owner: firm.ivy,
      outsiders: [firm.mo, anonymous()],
      () => firm.ivy.post_call(Server.inspection.set_mark(firm.door, walk, :passed, none)),
      () => firm.ivy.post_call(Server.inspection.set_mark(firm.door, walk, :failed, none)),
    )
    try_awkward_calls(firm.mo, walk, firm.door)
    firm.finish_visit(walk)
    _ = firm.mo.post_call(Server.fixes.record(firm.mill, firm.door, Seen.of(1), "Oiled it"))
    _ = firm.mo.post_call(Server.fixes.withdraw(firm.mill, firm.door, "1"))
    expect add_note(firm.mo, walk, firm.door, "Fine") fails e and e.kind is :forbidden
  })
}

test "a manager can't tell that a fix was claimed at another site, or that it failed" {
  set_time_limit(10m)
  is_finished = each(false, true)
  two_worlds.run(play, worlds => {
    (firm, max) = with_two_failed_doors()
    detail = worlds.secretly(owner: max, outsiders: [firm.mo, anonymous()], () => {
      max.send(Server.fixes.record(firm.mill, firm.door, Seen.of(1), "New hinge"))
      max.post_call(Server.sites.detail(firm.mill))
    })

    walk = firm.begin_visit(firm.mill, [(firm.door, :failed)])
    if is_finished { firm.finish_visit(walk) }
    pry(firm, walk, detail.text_at("faults.0.fix.id"))
  })
}

test "a manager can't tell that there's a note at another site" {
  set_time_limit(10m)
  is_finished = each(false, true)
  two_worlds.run(play, worlds => {
    (firm, _) = with_two_failed_doors()
    walk = firm.begin_visit(firm.mill, [(firm.door, :failed)])
    _ = worlds.secretly(owner: firm.ivy, outsiders: [firm.mo, anonymous()], () => {
      add_note(firm.ivy, walk, firm.door, "Wedged open")
      mills_sheet(firm)
    })

    if is_finished { firm.finish_visit(walk) }
    pry(firm, walk)
  })
}

test "a manager can't tell that there's a photo at another site, even by its address" {
  set_time_limit(10m)
  is_finished = each(false, true)
  two_worlds.run(play, worlds => {
    (firm, _) = with_two_failed_doors()
    walk = firm.begin_visit(firm.mill, [(firm.door, :failed)])
    sheet = worlds.secretly(owner: firm.ivy, outsiders: [firm.mo, anonymous()], () => {
      firm.ivy.send(Server.photos.add(walk, firm.door, upload()))
      mills_sheet(firm)
    })

    if is_finished { firm.finish_visit(walk) }
    pry(firm, walk, sheet.text_at("lines.0.photo_ids.0"))
  })
}

// Returns the company and Max. Both sites have the same fault, so that a mix-up would show.
fn with_two_failed_doors() -> (Company, TestClient) {
  (firm, (max, max_id)) = (Company(), invited("max"))
  firm.change_site(firm.mill, site => site.manager_ids.push(max_id))
  firm.visit(firm.depot, [(firm.door, :failed)])
  firm.visit(firm.mill, [(firm.door, :failed)])
  (firm, max)
}

fn mills_sheet(firm: Company) -> Reply { firm.ivy.post_call(Server.inspection.sheet(firm.mill)) }

// Mo tries the calls that two_worlds can't make up. His own site then gets a photo and a fix, since
// an id that counted the hidden rows would give them away.
fn pry(firm: Company, walk: WalkId, secret_id: Str = "1") {
  try_awkward_calls(firm.mo, walk, firm.door)
  _ = firm.mo.post_call(Server.fixes.record(firm.mill, firm.door, Seen.of(1), "Oiled it"))
  for site_id in [firm.mill, firm.depot] {
    _ = firm.mo.post_call(Server.timelines.of_item(site_id, firm.door))
    _ = anonymous().post_call(Server.timelines.of_item(site_id, firm.door))
    _ = firm.mo.get("/photos/{site_id}/{secret_id}")
    _ = anonymous().get("/photos/{site_id}/{secret_id}")
  }

  _ = firm.mo.post_call(Server.fixes.withdraw(firm.mill, firm.door, secret_id))
  expect add_note(firm.mo, walk, firm.door, "Fine") fails e and e.kind is :forbidden

  own_visit = firm.begin_visit(firm.depot, [(firm.door, :failed), (firm.alarm, :failed)])
  firm.ivy.send(Server.photos.add(own_visit, firm.alarm, upload()))
  firm.finish_visit(own_visit)
  firm.fix(firm.alarm, "New battery")
}

// These are the calls that two_worlds can't make up for itself.
fn try_awkward_calls(manager: TestClient, walk: WalkId, item_id: Str) {
  for outsider in [copy manager, anonymous()] {
    _ = outsider.post_call(Server.standard_checklist.load())
    _ = outsider.post_call(Server.photos.add(walk, item_id, upload()))
  }
}

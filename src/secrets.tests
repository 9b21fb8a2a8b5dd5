// A manager learns nothing about a site that isn't theirs. Each test plays a scene twice, changing
// only a secret at Max's mill, and fails if any route then sends Mo something different.
import calls { Seen }
import server/scenarios { Reply, TestClient, anonymous }
import server/two_worlds
import ./access { try_awkward_calls }
import ./company { Company }
import ./fixes
import ./inspection { WalkId, add_note }
import ./main { play }
import ./people { invited }
import ./photos { upload }
import ./sites
import ./timelines

with scenarios

test "a manager can't tell that a fix was claimed at another site, or that it failed" {
  set_time_limit(10m)
  is_finished = each(false, true)
  two_worlds.run(play, worlds => {
    (firm, max) = with_two_failed_doors()
    detail = worlds.secretly(owner: max, outsiders: [firm.mo, anonymous()], () => {
      max.send(Server.fixes.record(firm.mill, firm.door, Seen.of(1), "New hinge"))
      max.post_call(Server.sites.detail(firm.mill))
    })

    walk = firm.begin_visit(firm.mill, [(firm.door, :failed)])
    if is_finished { firm.finish_visit(walk) }
    pry(firm, walk, detail.text_at("faults.0.fix.id"))
  })
}

test "a manager can't tell that there's a note at another site" {
  set_time_limit(10m)
  is_finished = each(false, true)
  two_worlds.run(play, worlds => {
    (firm, _) = with_two_failed_doors()
    walk = firm.begin_visit(firm.mill, [(firm.door, :failed)])
    _ = worlds.secretly(owner: firm.ivy, outsiders: [firm.mo, anonymous()], () => {
      add_note(firm.ivy, walk, firm.door, "Wedged open")
      mills_sheet(firm)
    })

    if is_finished { firm.finish_visit(walk) }
    pry(firm, walk)
  })
}

test "a manager can't tell that there's a photo at another site, even by its address" {
  set_time_limit(10m)
  is_finished = each(false, true)
  two_worlds.run(play, worlds => {
    (firm, _) = with_two_failed_doors()
    walk = firm.begin_visit(firm.mill, [(firm.door, :failed)])
    sheet = worlds.secretly(owner: firm.ivy, outsiders: [firm.mo, anonymous()], () => {
      firm.ivy.send(Server.photos.add(walk, firm.door, upload()))
      mills_sheet(firm)
    })

    if is_finished { firm.finish_visit(walk) }
    pry(firm, walk, sheet.text_at("lines.0.photo_ids.0"))
  })
}

// Returns the company and Max. Both sites have the same fault, so that a mix-up would show.
fn with_two_failed_doors() -> (Company, TestClient) {
  (firm, (max, max_id)) = (Company(), invited("max"))
  firm.change_site(firm.mill, site => site.manager_ids.push(max_id))
  firm.visit(firm.depot, [(firm.door, :failed)])
  firm.visit(firm.mill, [(firm.door, :failed)])
  (firm, max)
}

fn mills_sheet(firm: Company) -> Reply { firm.ivy.post_call(Server.inspection.sheet(firm.mill)) }

// Mo tries the calls that two_worlds can't make up. His own site then gets a photo and a fix, since
// an id that counted the hidden rows would give them away.
fn pry(firm: Company, walk: WalkId, secret_id: Str = "1") {
  try_awkward_calls(firm.mo, walk, firm.door)
  _ = firm.mo.post_call(Server.fixes.record(firm.mill, firm.door, Seen.of(1), "Oiled it"))
  for site_id in [firm.mill, firm.depot] {
    _ = firm.mo.post_call(Server.timelines.of_item(site_id, firm.door))
    _ = anonymous().post_call(Server.timelines.of_item(site_id, firm.door))
    _ = firm.mo.get("/photos/{site_id}/{secret_id}")
    _ = anonymous().get("/photos/{site_id}/{secret_id}")
  }

  _ = firm.mo.post_call(Server.fixes.withdraw(firm.mill, firm.door, secret_id))
  expect add_note(firm.mo, walk, firm.door, "Fine") fails e and e.kind is :forbidden

  own_visit = firm.begin_visit(firm.depot, [(firm.door, :failed), (firm.alarm, :failed)])
  firm.ivy.send(Server.photos.add(own_visit, firm.alarm, upload()))
  firm.finish_visit(own_visit)
  firm.fix(firm.alarm, "New battery")
}

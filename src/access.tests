import calls { Seen }
import server/access_test { Customer }
import server/scenarios { TestClient }
import ./checklist
import ./fixes
import ./inspection { WalkId }
import ./main { play }
import ./people
import ./photos
import ./site_setup { SiteForm }
import ./sites
import ./helpers/accounts { invited, signed_in }
import ./helpers/inspecting { add_note, seen_marks, upload }

// This finds each export by itself, and fails if a manager can see or change what belongs to
// another's site, or if anyone can use what isn't for their role.
test "each route keeps sites and roles apart" with scenarios {
  set_time_limit(10m)
  access_test.run(play_with_checklist, set_up_site, [
    :shared("/_calls/reset/*"), :shared("/_calls/checklist/list"),
  ])
}

fn play_with_checklist(scene: fn()) {
  play(() => {
    admin = signed_in("admin")
    hall = admin.send(Server.checklist.add_area("Hall"))
    _ = admin.send(Server.checklist.add_item(hall, "Fire door"))
    scene()
  })
}

const for_admins = """
  /_calls/people/* /_calls/site_setup/* /_calls/standard_checklist/* /_calls/checklist/*
  except /_calls/checklist/list
  """

const for_inspectors = "/_calls/inspection/* /_calls/photos/*"

// This is called for each of two sites, on one server.
fn set_up_site(name: Str) -> Customer {
  (admin, (manager, manager_id)) = (signed_in("admin"), invited(name))
  (inspector, _) = invited("inspector-{name}", :inspector)
  (leaver, leaver_id) = invited("left-{name}", :inspector)
  (signed_out, _) = invited("old-{name}")
  expect signed_out.post("/_calls/sign_out", "").status() == 204

  site_id =
    admin.send(Server.site_setup.add(SiteForm { name: "{name} works", manager_ids: [manager_id] }))

  door = copy admin.send(Server.checklist.list())[0].items[0].id

  // The site has a finished visit, another that's under way, and a claimed fix.
  first = fail_item(inspector, site_id, door, "{name} door sticks")
  _ = inspector.send(Server.inspection.finish(first, seen_marks(inspector, site_id)))

  // A recheck needs a waiting fix, and a fix can only be withdrawn between visits.
  manager.send(Server.fixes.record(site_id, door, Seen.of(1), "{name} door planed"))
  fix = manager.send(Server.sites.detail(site_id)).faults[0].fix else panic("it isn't shown")
  recheck = inspector.send(Server.inspection.start(site_id, :recheck))
  inspector.send(Server.inspection.discard(recheck))
  manager.send(Server.fixes.withdraw(site_id, door, fix.id))

  _ = fail_item(inspector, site_id, door, "{name} door still sticks")
  manager.send(Server.fixes.record(site_id, door, Seen.of(1), "{name} hinge replaced"))

  Customer {
    people: [manager],
    staff: [copy admin, copy inspector],
    staff_only: [for_admins, for_inspectors],
    refused: [
      (signed_out, "/_calls/account/me"),
      (inspector, for_admins),
      (copy admin, for_inspectors),
    ],
    leavers: [(leaver, admin.new_call(Server.people.set_disabled(leaver_id, true)))],
  }
}

fn fail_item(inspector: TestClient, site_id: Str, item_id: Str, note: Str) -> WalkId {
  walk = inspector.send(Server.inspection.start(site_id))
  inspector.send(Server.inspection.set_mark(item_id, walk, :failed, none))
  inspector.send(Server.inspection.rate(item_id, walk, :critical))
  add_note(inspector, walk, item_id, note)
  inspector.send(Server.photos.add(walk, item_id, upload(), 1))
  walk
}

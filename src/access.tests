import server/access_test { Customer }
import server/scenarios { anonymous }
import server/two_worlds
import ./account { signed_in }
import ./main { play }
import ./people { invited }
import ./site_setup { SiteForm }
import ./checklist

// This finds each export by itself, and fails if a manager can see or change what belongs to
// another's site, or if anyone can use what isn't for their role.
test "each route keeps sites and roles apart" with scenarios {
  set_time_limit(10m)
  access_test.run(play, set_up_site, [
    :shared("/_calls/reset/*"), :shared("/_calls/checklist/list"),
  ])
}

// This plays a scene twice, changing only a secret, and fails if any route then sends an outsider
// something different.
test "only an admin can tell what someone's email address is" with scenarios {
  set_time_limit(5m)
  two_worlds.run(play, worlds => {
    (admin, (bo, _)) = (signed_in("admin"), invited("bo"))
    _ = worlds.secretly_either(
      owner: admin,
      outsiders: [bo, anonymous()],
      () => admin.post_call(Server.people.invite("Ann", "ann@example.com", :manager)),
      () => admin.post_call(Server.people.invite("Ann", "amy@example.com", :manager)),
    )
  })
}

const for_admins = """
  /_calls/people/* /_calls/site_setup/* /_calls/standard_checklist/* /_calls/checklist/*
  except /_calls/checklist/list
  """

// This is called for each of two sites, on one server.
fn set_up_site(name: Str) -> Customer {
  (admin, (manager, manager_id)) = (signed_in("admin"), invited(name))
  (inspector, _) = invited("inspector-{name}", :inspector)
  (leaver, leaver_id) = invited("left-{name}", :inspector)
  (signed_out, _) = invited("old-{name}")
  expect signed_out.post("/_calls/sign_out", "").status() == 204

  _ = admin.send(Server.site_setup.add(SiteForm {
    name: "{name} works",
    manager_ids: [manager_id],
  }))

  area_id = admin.send(Server.checklist.add_area("{name} hall"))
  _ = admin.send(Server.checklist.add_item(area_id, "Fire door"))
  Customer {
    people: [manager],
    staff: [copy admin, copy inspector],
    staff_only: [for_admins],
    refused: [(signed_out, "/_calls/account/me"), (inspector, for_admins)],
    leavers: [(leaver, admin.new_call(Server.people.set_disabled(leaver_id, true)))],
  }
}

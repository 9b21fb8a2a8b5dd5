// The small company that most scenes start from.
import calls { Edit }
import server/scenarios { TestClient }
import ./account { signed_in }
import ./people { invited }
import ./site_setup { SiteForm }

// Ivy is an inspector. Mo manages the depot, and nobody manages the mill. Sites are given by id.
pub data Company {
  admin: TestClient,
  ivy: TestClient,
  mo: TestClient,
  mo_id: Text,
  depot: Text,
  mill: Text,
}

pub fn Company.new() -> Company {
  (admin, (ivy, _), (mo, mo_id)) = (signed_in("admin"), invited("ivy", :inspector), invited("mo"))
  depot = admin.send(Server.site_setup.add(SiteForm { name: "Depot", manager_ids: [mo_id] }))
  mill = admin.send(Server.site_setup.add(SiteForm { name: "Mill" }))
  Company { admin, ivy, mo, mo_id, depot, mill }
}

pub fn Company.change_site(self, site_id: Str, change: fn(edit SiteForm)) {
  saved = @admin.send(Server.site_setup.saved_form(site_id))
  var changed = copy saved
  change(edit changed)
  _ = @admin.send(Server.site_setup.update(site_id, Edit.of(saved, changed)))
}

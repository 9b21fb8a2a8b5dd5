// Who may see and do what. Queries and mutations get a site's rows from these functions, and don't
// test the user themselves.
import server/backend { User }
import ../share/roles { Role }
import ./state { Site, State }

pub type Power = see_every_site | inspect | record_fixes | set_up

table has_power(role: Role, power: Power) -> Bool {
  :manager   | :record_fixes               => true
  :inspector | :see_every_site or :inspect => true
  :admin     | :see_every_site or :set_up  => true
  _          | _                           => false
}

// No role both claims fixes and judges them.
claim every role: Role {
  not (has_power(role, :record_fixes) and has_power(role, :inspect))
}

pub fn may(user: User, power: Power) -> Bool { has_power(roles.with_rank(user.role), power) }

pub fn powers(user: User) -> List<Power> { Power.all.filter(power => may(user, power)) }

// A site that the user may see. Only this module can make one, so a query can't skip the check.
pub check SiteAccess { pub readonly id: Text, pub readonly details: Site }

fn find_site(db: State, user: User, id: Str) -> SiteAccess? {
  details = try db.sites.get(id)
  if not may(user, :see_every_site) and not details.manager_ids.has(user.id) { return none }
  SiteAccess { id, details }
}

// Every site that the user may see, including archived ones.
pub fn sites(db: State, user: User) -> List<SiteAccess> {
  db.sites.all().keys().filter_map(id => find_site(db, user, id))
}

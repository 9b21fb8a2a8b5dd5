// Who may see and do what. Queries and mutations get a site's rows from these functions, and don't
// test the user themselves.
import calls
import unicode
import server/backend { User }
import server/members { Member }
import server/private_rows { Reader }
import ../share/roles { Role }
import ../share/urgency { Flag }
import ./account
import ./state { Fix, Site, State, Visit, Walk }

pub type Power = see_every_site | inspect | record_fixes | set_up

table has_power(role: Role, power: Power) -> Bool {
  :manager   | :record_fixes               => true
  :inspector | :see_every_site or :inspect => true
  :admin     | :see_every_site or :set_up  => true
  _          | _                           => false
}

// No role both claims fixes and judges them.
claim every role: Role {
  not (has_power(role, :record_fixes) and has_power(role, :inspect))
}

// A rank that no role has gives no powers.
fn rank_has(rank: Int, power: Power) -> Bool {
  role = roles.with_rank(rank)
  role.rank == rank and has_power(role, power)
}

pub fn may(user: User, power: Power) -> Bool { rank_has(user.role, power) }

pub fn powers(user: User) -> List<Power> { Power.all.filter(power => may(user, power)) }

table refusal(power: Power) -> Str {
  :inspect      => "Only an inspector can do that."
  :record_fixes => "Only the site's manager can do that."
  else          => "You aren't allowed to do that."
}

pub fn permit(user: User, power: Power) {
  if not may(user, power) { fail calls.forbidden(refusal(power)) }
}

// ## Sites

// A site that the user may see. Only this module can make one, so a query can't skip the check.
pub check SiteAccess { pub readonly id: Text, pub readonly details: Site, reader: Reader }
  where reader.owner == id

pub fn find_site(db: State, user: User, id: Str) -> SiteAccess? {
  // Inspectors and admins can open every site. Anyone else can only open one that they manage.
  claim (result is not none)
    == (db.sites.row(id) is some(saved)
      and (user.role == Role.inspector.rank
        or user.role == Role.admin.rank
        or saved.manager_ids.has(user.id)))
  claim if result is some(found) { found.id == id and found.reader.owner == id }

  open_site(db, user.id, user.role, id)
}

fn open_site(db: State, user_id: Str, rank: Int, id: Str) -> SiteAccess? {
  details = try db.sites.get(id)
  if not rank_has(rank, :see_every_site) and not details.manager_ids.has(user_id) { return none }
  SiteAccess { id, details, reader: private_rows.read_as(id) }
}

// Someone else's site gets the same answer as one that doesn't exist.
pub fn site(db: State, user: User, id: Str) -> SiteAccess {
  find_site(db, user, id)
    else fail calls.not_found("That site doesn't exist, or isn't one of yours.")
}

// Every site that the user may see, including archived ones, in the order of their names.
pub fn sites(db: State, user: User) -> List<SiteAccess> {
  by_name(db.sites.all().keys().filter_map(id => find_site(db, user, id)))
}

fn by_name(found: [SiteAccess]) -> List<SiteAccess> {
  found.sorted_by(it => unicode.lower(it.details.name))
}

pub fn active_sites(db: State, user: User) -> List<SiteAccess> {
  sites(db, user).filter(found => not found.details.is_archived)
}

// A site at which the user is about to use a power.
pub fn site_to_work_at(db: State, user: User, id: Str, power: Power) -> SiteAccess {
  permit(user, power)
  found = site(db, user, id)
  if found.details.is_archived {
    fail calls.invalid("This site has been archived.").with_code("archived")
  }

  found
}

// ## Mail

// A site that a mail to this member may name.
pub fn find_site_to_mail(db: State, member: Member, id: Str) -> SiteAccess? {
  claim (result is not none) == may_be_mailed_about(db, member, id)
  claim if result is some(found) { found.id == id and db.sites.row(id) == found.details }

  if member.disabled or member.invited { return none }
  found = try open_site(db, member.id, member.role, id)
  if found.details.is_archived { none } else { found }
}

pub spec fn may_be_mailed_about(db: State, member: Member, site_id: Str) -> Bool {
  not member.disabled
    and not member.invited
    and db.sites.row(site_id) is some(saved)
    and not saved.is_archived
    and (member.role == Role.inspector.rank
      or member.role == Role.admin.rank
      or saved.manager_ids.has(member.id))
}

// All the sites that a mail may name, in the order of their names.
pub fn sites_to_mail(db: State, member: Member) -> List<SiteAccess> {
  claim every found in result {
    may_be_mailed_about(db, member, found.id) and db.sites.row(found.id) == found.details
  }

  by_name(db.sites.all().keys().filter_map(id => find_site_to_mail(db, member, id)))
}

// Whose daily mail lists the faults that have this flag.
pub table is_chased_for(role: Role, flag: Flag) -> Bool {
  :manager   | :late      => true
  :inspector | :check_due => true
  :admin     | _          => true
  _          | _          => false
}

pub fn is_manager_of(member: Member, site: SiteAccess) -> Bool {
  member.role == Role.manager.rank and site.details.manager_ids.has(member.id)
}

// ## A site's private rows

// The finished visits, with the oldest first.
pub fn SiteAccess.visits(self, db: State) -> List<Frozen<Visit>> {
  claim identical(result, db.visit_rows(@id).filter_map(((_, visit)) => visit.read(@reader)))

  db.visits_for(@reader)
}

pub fn SiteAccess.walk(self, db: State) -> Walk? {
  claim identical(result, db.walk_at(@id))

  (try db.walks.get(@id)).read(@reader)
}

pub fn SiteAccess.waiting_fix(self, db: State, item_id: Str) -> Fix? {
  claim result == db.fix_for(@id, item_id)

  (try db.fixes.get((@id, item_id))).read(@reader)
}

pub fn check_own_walk(db: State, user: User, walk: Walk) {
  if walk.inspector_id != user.id {
    fail calls.forbidden(
      "{account.name_of(db, walk.inspector_id)} has this visit. Take it over to carry on."
    )
  }
}

// Whether the fix that's waiting is one that the user claimed, back when they were a manager.
// Nobody passes their own.
pub fn has_own_fix(db: State, user: User, site: SiteAccess, item_id: Str) -> Bool {
  site.waiting_fix(db, item_id)?.manager_id == user.id
}

// The small company that most scenes start from.
import calls { Edit, Seen }
import time
import server/scenarios { TestClient, wait }
import ../../share/roles { Role }
import ../../share/standing { Mark }
import ../../share/urgency { Severity }
import ../../share/visit_kind { VisitKind }
import ../checklist
import ../faults { Fault }
import ../fixes
import ../inspection { WalkId }
import ../people
import ../site_setup { SiteForm }
import ../sites
import ./accounts { invited, signed_in }
import ./inspecting { seen_marks }

// Ivy is an inspector. Mo manages the depot, and nobody manages the mill. The checklist has a
// fire door and an alarm in the hall, and a fridge in the kitchen. Each of those is given by id.
pub data Company {
  admin: TestClient,
  ivy: TestClient,
  mo: TestClient,
  mo_id: Text,
  depot: Text,
  mill: Text,
  hall: Text,
  kitchen: Text,
  door: Text,
  alarm: Text,
  fridge: Text,
}

pub fn Company.new() -> Company {
  (admin, (ivy, _), (mo, mo_id)) = (signed_in("admin"), invited("ivy", :inspector), invited("mo"))
  depot = admin.send(Server.site_setup.add(SiteForm { name: "Depot", manager_ids: [mo_id] }))
  mill = admin.send(Server.site_setup.add(SiteForm { name: "Mill" }))
  hall = admin.send(Server.checklist.add_area("Hall"))
  kitchen = admin.send(Server.checklist.add_area("Kitchen"))
  door = admin.send(Server.checklist.add_item(hall, "Fire door"))
  alarm = admin.send(Server.checklist.add_item(hall, "Alarm"))
  fridge = admin.send(Server.checklist.add_item(kitchen, "Fridge"))
  Company { admin, ivy, mo, mo_id, depot, mill, hall, kitchen, door, alarm, fridge }
}

// At the depot's first visit the door failed, and nothing else was seen.
pub fn Company.with_failed_door() -> Company {
  firm = Company()
  firm.visit(firm.depot, [(firm.door, :failed)])
  firm
}

// At the depot's first visit the door failed and the others passed. Mo has since claimed a fix.
pub fn Company.with_new_hinge() -> Company {
  firm = Company()
  firm.visit(firm.depot, [(firm.door, :failed), (firm.alarm, :passed), (firm.fridge, :passed)])
  firm.fix(firm.door, "New hinge")
  firm
}

// At the depot's first visit the door failed as Critical, the alarm with no rating chosen, and the
// fridge as Minor.
pub fn Company.with_three_faults() -> Company {
  firm = Company()
  firm.fail_all_three()
  firm
}

// At the depot's first visit the door failed as Critical and the alarm as Major, and the fridge
// passed.
pub fn Company.with_two_faults() -> Company {
  firm = Company()
  walk = firm.begin_visit(firm.depot, [
    (firm.door, :failed),
    (firm.alarm, :failed),
    (firm.fridge, :passed),
  ])
  firm.rate(walk, firm.door, :critical)
  firm.finish_visit(walk)
  firm
}

// The same, but Mo claimed a fix for each on 2 March at noon, and it's now 09:00 on the 3rd.
pub fn Company.with_two_fixes() -> Company {
  firm = Company.with_two_faults()
  firm.claim_two_fixes()
  firm
}

pub fn Company.claim_two_fixes(self) {
  wait_until_march(2, "12:00")
  @fix(@door, "New hinge")
  @fix(@alarm, "New battery")
  wait_until_march(3, "09:00")
}

pub fn Company.fail_all_three(self) {
  walk = @begin_visit(@depot, [(@door, :failed), (@alarm, :failed), (@fridge, :failed)])
  @rate(walk, @door, :critical)
  @rate(walk, @fridge, :minor)
  @finish_visit(walk)
}

// Has Ivy make a visit to the depot. The door isn't seen, the alarm fails as Major, and the
// fridge as Critical.
pub fn Company.make_the_fridge_critical(self) {
  walk = @begin_visit(@depot, [(@door, :not_seen), (@alarm, :failed), (@fridge, :failed)])
  @rate(walk, @fridge, :critical)
  @finish_visit(walk)
}

pub fn Company.change_site(self, site_id: Str, change: fn(edit SiteForm)) {
  saved = @admin.send(Server.site_setup.saved_form(site_id))
  var changed = copy saved
  change(edit changed)
  _ = @admin.send(Server.site_setup.update(site_id, Edit.of(saved, changed)))
}

// Puts Meg in charge of the mill.
pub fn Company.invite_meg(self) -> TestClient {
  (meg, meg_id) = invited("meg")
  @change_site(@mill, site => site.manager_ids.push(meg_id))
  meg
}

pub fn Company.set_role(self, user_id: Str, role: Role) {
  @admin.send(Server.people.set_role(user_id, role))
}

// Has Ivy start a visit and make these marks, which are given with their items' ids.
pub fn Company.begin_visit(
  self,
  site_id: Str,
  marks: [(Text, Mark)],
  kind: VisitKind = :full,
) -> WalkId {
  walk = @ivy.send(Server.inspection.start(site_id, kind))
  open = @ivy.send(Server.sites.detail(site_id)).faults
  for (item_id, mark) in marks {
    shown_fix_id = open.first_where(fault => fault.item_id == item_id)?.fix?.id
    @ivy.send(Server.inspection.set_mark(item_id, walk, mark, shown_fix_id))
  }

  walk
}

pub fn Company.rate(self, walk: WalkId, item_id: Str, rating: Severity) {
  @ivy.send(Server.inspection.rate(item_id, walk, rating))
}

pub fn Company.finish_visit(self, walk: WalkId) {
  _ = @ivy.send(Server.inspection.finish(walk, seen_marks(@ivy, walk.site_id)))
}

pub fn Company.visit(self, site_id: Str, marks: [(Text, Mark)]) {
  @finish_visit(@begin_visit(site_id, marks))
}

// Has Ivy make a recheck at the depot.
pub fn Company.recheck(self, marks: [(Text, Mark)]) {
  @finish_visit(@begin_visit(@depot, marks, kind: :recheck))
}

// An open fault at the depot.
pub fn Company.fault(self, item_id: Str) -> Fault {
  open = @mo.send(Server.sites.detail(@depot)).faults
  open.first_where(fault => fault.item_id == item_id) else panic("it has no open fault")
}

// Has Mo claim a fix at the depot.
pub fn Company.fix(self, item_id: Str, note: Str) {
  @mo.send(Server.fixes.record(@depot, item_id, Seen.of(@fault(item_id).last_failed_in), note))
}

pub fn wait_until(moment: Str) {
  wait((time.parse(moment) else panic("that isn't a time")) - Clock.now())
}

// Waits until this day and time in March, in UTC. A scene starts just after 09:00 on the 1st.
pub fn wait_until_march(day: Int, at: Str) { wait_until("2027-03-{day.zero_pad(2)}T{at}:00Z") }

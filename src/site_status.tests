// What a site says about its next visit, and about one that's under way.
import test_tabs { BrowserTab, css }
import server/scenarios { TestClient, anonymous, checkpoint, wait }
import ../share/visit_kind { VisitKind }
import ./inspection
import ./main { play }
import ./people
import ./reset
import ./state
import ./helpers/accounts { mailed_code, signed_in }
import ./helpers/company { Company, wait_until, wait_until_march }
import ./helpers/screens { mos_tab_in }

with scenarios, test_tabs

// ## When a visit is due

fn cards(firm: Company) -> List<Text> {
  tab = firm.ivy.open_tab("/")
  texts = tab.texts(css(".site"))
  tab.close()
  texts
}

test "sites are listed as they fall due, and are overdue from the next day" {
  play(() => {
    firm = Company()
    firm.change_site(firm.mill, site => { site.days_between_visits = 2 })
    firm.visit(firm.depot, [(firm.door, :passed)])
    expect cards(firm)
      == ["Mill Never inspected", "Depot No open faults Next visit by Mar 31, 2027"]

    firm.visit(firm.mill, [(firm.door, :passed)])
    wait(50h)
    expect cards(firm)[0] == "Mill No open faults Next visit by Mar 3, 2027"
    wait(24h)
    expect cards(firm)[0] == "Mill No open faults Visit overdue since Mar 3, 2027"
    _ = firm.begin_visit(firm.mill, [(firm.door, :failed)])
    expect cards(firm)[0]
      == "Mill No open faults Visit overdue since Mar 3, 2027 ivy has started a visit"
  })
}

test "the next visit is due from the last full one, however many rechecks follow it" {
  play(() => {
    firm = Company.with_two_fixes()
    firm.recheck([(firm.door, each(:passed, :failed))])
    expect cards(firm)[1].ends_with("Next visit by Mar 31, 2027")
    wait_until_march(20, "09:00")
    firm.recheck([(firm.alarm, :passed)])
    expect cards(firm)[1].ends_with("Next visit by Mar 31, 2027")

    wait_until("2027-04-01T00:01:00Z")
    later = Company { ..firm, ivy: signed_in("ivy") }  // Her session has run out.
    expect cards(later)[1].ends_with("Visit overdue since Mar 31, 2027")
  })
}

test "a full visit after a recheck restarts the count" {
  play(() => {
    firm = Company.with_two_fixes()
    firm.recheck([(firm.door, :passed), (firm.alarm, :passed)])
    wait_until_march(10, "09:00")
    firm.visit(firm.depot, [(firm.door, :failed)])
    expect cards(firm)[1] == "Depot 1 returned Next visit by Apr 9, 2027"
  })
}

test "a recheck doesn't move a site down the list, or count when its days are changed" {
  play(() => {
    firm = Company.with_two_faults()
    wait_until_march(2, "09:00")
    firm.visit(firm.mill, [(firm.door, :passed), (firm.alarm, :passed), (firm.fridge, :passed)])
    firm.claim_two_fixes()
    firm.recheck([(firm.door, :passed), (firm.alarm, :passed)])
    expect cards(firm) == [
      "Depot No open faults Next visit by Mar 31, 2027",
      "Mill No open faults Next visit by Apr 1, 2027",
    ]

    firm.change_site(firm.depot, site => { site.days_between_visits = 14 })
    expect cards(firm)[0] == "Depot No open faults Next visit by Mar 15, 2027"
  })
}

test "a change of the clocks doesn't move a visit's due date" {
  play(() => {
    firm = Company()
    wait(14h + 30m)  // It's now 23:30 on March 1, and London's clocks go forward on the 28th.
    firm.visit(firm.depot, [(firm.door, :passed)])
    expect mos_tab_in("Europe/London").texts(css(".site .status")) == ["Next visit by Mar 31, 2027"]
  })
}

test "a site turns overdue on a screen that's left open overnight" {
  play(() => {
    firm = Company()
    firm.change_site(firm.depot, site => { site.days_between_visits = 1 })
    firm.visit(firm.depot, [(firm.door, :passed)])
    wait(38h + 58m)
    tab = firm.mo.open_tab("/")
    expect tab.texts(css(".site .status")) == ["Next visit by Mar 2, 2027"]
    wait(4m)
    expect tab.texts(css(".site .status")) == ["Visit overdue since Mar 2, 2027"]
  })
}

test "a site is overdue from the reader's own midnight, in any zone and after a visit at any hour" {
  set_time_limit(2m)
  play(() => {
    firm = Company()
    firm.change_site(firm.depot, site => { site.days_between_visits = 40 })
    (zone, offset_in_march, offset_in_april) = each(
      ("Europe/London", "+00:00", "+01:00"),
      ("America/New_York", "-05:00", "-04:00"),
      ("Australia/Sydney", "+11:00", "+10:00"),
      ("Asia/Kolkata", "+05:30", "+05:30"),
    )

    wait_until("2027-03-02T{each("00:30", "23:30")}:00{offset_in_march}")
    firm.visit(firm.depot, [(firm.door, :passed)])
    wait_until("2027-04-11T23:58:00{offset_in_april}")
    tab = mos_tab_in(zone)
    expect tab.texts(css(".site .status")) == ["Next visit by Apr 11, 2027"]
    wait(4m)
    expect tab.texts(css(".site .status")) == ["Visit overdue since Apr 11, 2027"]
  })
}

// ## While a visit is under way

const alexandra = "Alexandra Papadopoulos-Smith"
const overdue = "Visit overdue since Mar 31, 2027"

// Their address is alex@example.com, whatever their name.
fn invite_inspector(firm: Company, name: state.Name) -> TestClient {
  since = checkpoint()
  firm.admin.send(Server.people.invite(name, "alex@example.com", :inspector))
  anonymous().send(Server.reset.set_password(mailed_code("alex", since), "a-password"))
  signed_in("alex")
}

// Has Mo, who signs in afresh, look at the list of sites and at the depot's page.
fn on_both_screens(firm: Company, look: fn(BrowserTab)) {
  tab = signed_in("mo").open_tab("/")
  look(tab)
  tab.visit("/sites/{firm.depot}")
  look(tab)
  tab.close()
}

fn expect_status(firm: Company, parts: List<Text>) {
  on_both_screens(firm, tab => { expect tab.texts(css("main .status")) == parts })
}

fn expect_readable_at(width: Int, tab: BrowserTab) {
  tab.resize(width, 800)
  expect not tab.overflows_horizontally(css("html, .site, main > header, main .status"))
  for box in tab.bounding_boxes(css("main .status")) {
    expect box.x >= 0.0 and box.x + box.width <= F64(width)
  }
}

test "an overdue site says so beside who has started what, and a phone shows it all" {
  set_time_limit(5m)
  play(() => {
    (firm, kind) = (Company.with_two_faults(), each(VisitKind.all))
    firm.fix(firm.door, "New hinge")
    wait_until_march(3, "09:00")
    _ = invite_inspector(firm, alexandra).send(Server.inspection.start(firm.depot, kind))
    started: Text = "{alexandra} has started a {kind.noun}"
    wait_until_march(31, "23:50")
    expect_status(firm, [started])

    wait_until("2027-04-01T09:00:00Z")
    expect_status(firm, [overdue, started])
    on_both_screens(firm, tab => expect_readable_at(390, tab))

    Company { ..firm, ivy: signed_in("alex") }.visit(firm.depot, [(firm.door, :passed)])
    expect_status(firm, [if kind is :recheck { overdue } else { "Next visit by May 1, 2027" }])
  })
}

test "a site says that it's overdue just if it is and isn't archived, whatever is under way" {
  set_time_limit(5m)
  play(() => {
    firm = Company.with_new_hinge()
    days = each(2, 3, 4)
    kind = each(none, some(VisitKind.full), some(:recheck))
    is_archived = each(false, true)
    if kind is some(started) { _ = firm.begin_visit(firm.depot, [], kind: started) }
    firm.change_site(firm.depot, site => {
      site.days_between_visits = days
      site.is_archived = is_archived
    })

    wait_until_march(4, "09:00")
    tab = firm.mo.open_tab("/sites/{firm.depot}")
    said = tab.texts(css("main .status"))
    is_overdue = days == 2 and not is_archived
    expect said.has("Visit overdue since Mar 3, 2027") == is_overdue
    expect said.has("ivy has started a {kind?.noun else ""}")
      == (kind is not none and not is_archived)
    expect said.has("Archived") == is_archived
    expect said.size == if is_overdue and kind is not none { 2 } else { 1 }

    tab.visit("/")
    expect is_archived or tab.texts(css(".site .status")) == said
  })
}

test "no inspector's name pushes any of a status off a phone's screen" {
  set_time_limit(5m)
  play(() => {
    firm = Company.with_new_hinge()
    name = state.Name.of(each("W".repeat(100), "Wilhelmina ".repeat(9))) else never
    _ = invite_inspector(firm, name).send(Server.inspection.start(firm.depot, :recheck))
    firm.change_site(firm.depot, site => { site.days_between_visits = 1 })
    wait_until_march(each(2, 3), "09:00")
    on_both_screens(firm, tab => {
      for width in [320, 390, 768] { expect_readable_at(width, tab) }
    })
  })
}

test "a site that has never been inspected only says so while no visit is under way" {
  play(() => {
    firm = Company.with_two_faults()
    expect cards(firm)[0] == "Mill Never inspected"
    walk = firm.begin_visit(firm.mill, [])
    expect cards(firm)[0] == "Mill ivy has started a visit"
    firm.ivy.send(Server.inspection.discard(walk))
    expect cards(firm)[0] == "Mill Never inspected"
  })
}

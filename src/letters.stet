// What a mail about faults says. It's worked out from the rows at each try, so that it goes by who
// may see what at that time. chasing.stet sends it.
import json { Json }
import zone
import server/members { Member }
import ../share/urgency { Severity }
import ./access { SiteAccess }
import ./checklist
import ./history
import ./state { State }

pub type Topic = visit(site_id: Text, number: Int)
pub Topic is Json

pub data ListedFault {
  site_id: Text,
  site: Text,
  area: Text,
  item_id: Text,
  title: Text,
  severity: Severity,
  deadline: Moment,
}

// The faults to tell this member about, in the table's order.
pub fn faults_for(db: State, member: Member, topic: Topic) -> List<ListedFault> {
  match topic {
    :visit(site_id, number) => {
      site = access.find_site_to_mail(db, member, site_id) else return []
      if access.is_manager_of(member, site) { failures_at(db, site, number) } else { [] }
    }
  }
}

// One visit's failures, with the severities and deadlines that it left them with.
fn failures_at(db: State, site: SiteAccess, number: Int) -> List<ListedFault> {
  visits = site.visits(db)
  failures = checklist.in_order(db).flat_map(area => area.items.filter_map(item => {
    severity = try visits[number - 1].findings.get(item.id)?.rating()
    found = history.urgency_of(visits[..number], item.id) else panic("a failure opens a fault")
    some(ListedFault {
      site_id: site.id,
      site: site.details.name,
      area: area.name,
      item_id: item.id,
      title: item.wording.title,
      severity,
      deadline: found.deadline,
    })
  }))

  failures.sorted_by(failure => failure.deadline)
}

pub fn subject(topic: Topic, faults: [ListedFault]) -> Text {
  match topic {
    :visit(_, number) => {
      "Visit {number} to {on_one_line(faults[0].site)} found {faults.size.with_noun("failure", "failures")}"
    }
  }
}

pub fn text(faults: [ListedFault], site_url: Href) -> Text {
  faults.map(fault => paragraph(fault, site_url)).join("\n")
}

fn paragraph(fault: ListedFault, site_url: Href) -> Text {
  place = on_one_line("{fault.site}, {fault.area}: {fault.title}")
  deadline = zone.format("%Y-%m-%d %H:%M UTC", fault.deadline)
  link: Href = "{site_url}/sites/{fault.site_id}/items/{fault.item_id}"
  "{place}\n{fault.severity.title}, deadline {deadline}\n{link}\n"
}

// A name may hold any character, and a subject with a line break in it can't be sent.
fn on_one_line(words: Str) -> Text {
  var line = ""
  for char in words.chars { line.push_char(if char < ' ' or char == '\u{7f}' { ' ' } else { char }) }
  line
}

// What a mail about faults says. It's worked out from the rows at each try, so that it goes by who
// may see what at that time. chasing.stet sends it.
import json { Json }
import time
import zone
import server/members { Member }
import ../share/roles
import ../share/urgency { Flag, Severity }
import ./access { SiteAccess }
import ./checklist
import ./faults
import ./history
import ./state { State }

pub type Topic = visit(site_id: Text, number: Int) | daily(day: time.Date)
pub Topic is Json

pub data ListedFault {
  site_id: Text,
  site: Text,
  area: Text,
  item_id: Text,
  title: Text,
  severity: Severity,
  deadline: Moment,
  flag: Flag? = none,  // Only the daily mail gives this.
}

// The faults to tell this member about, in the table's order.
pub fn faults_for(db: State, member: Member, topic: Topic, now: Moment) -> List<ListedFault> {
  claim every listed in result {
    access.may_be_mailed_about(db, member, listed.site_id)
      and db.sites.row(listed.site_id)?.name == listed.site
  }

  match topic {
    :visit(site_id, number) => {
      site = access.find_site_to_mail(db, member, site_id) else return []
      if access.is_manager_of(member, site) { failures_at(db, site, number) } else { [] }
    }
    // An earlier day's mail would only repeat today's.
    :daily(day) => if day < time.date(now) { [] } else { flagged_for(db, member, now) }
  }
}

fn flagged_for(db: State, member: Member, now: Moment) -> List<ListedFault> {
  role = roles.with_rank(member.role)
  faults.rows_at(db, access.sites_to_mail(db, member), now)
    .filter(row => row.fault.flag is some(flag) and access.is_chased_for(role, flag))
    .map(row => ListedFault {
      site_id: row.site_id,
      site: row.site,
      area: row.fault.area,
      item_id: row.fault.item_id,
      title: row.fault.title,
      severity: row.fault.severity,
      deadline: row.fault.deadline,
      flag: row.fault.flag,
    })
}

// One visit's failures, with the severities and deadlines that it left them with.
fn failures_at(db: State, site: SiteAccess, number: Int) -> List<ListedFault> {
  visits = site.visits(db)
  failures = checklist.in_order(db).flat_map(area => area.items.filter_map(item => {
    severity = try visits[number - 1].findings.get(item.id)?.rating()
    found = history.urgency_of(visits[..number], item.id) else panic("a failure opens a fault")
    some(ListedFault {
      site_id: site.id,
      site: site.details.name,
      area: area.name,
      item_id: item.id,
      title: item.wording.title,
      severity,
      deadline: found.deadline,
    })
  }))

  failures.sorted_by(failure => failure.deadline)
}

pub fn subject(topic: Topic, listed: [ListedFault]) -> Text {
  match topic {
    :visit(_, number) => {
      "Visit {number} to {on_one_line(listed[0].site)} found {listed.size.with_noun("failure", "failures")}"
    }
    :daily(day) => {
      "{listed.size.with_noun("fault is past its deadline", "faults are past their deadlines")} on {day}"
    }
  }
}

pub fn text(listed: [ListedFault], site_url: Href) -> Text {
  listed.map(fault => paragraph(fault, site_url)).join("\n")
}

fn paragraph(fault: ListedFault, site_url: Href) -> Text {
  place = on_one_line("{fault.site}, {fault.area}: {fault.title}")
  deadline = zone.format("%Y-%m-%d %H:%M UTC", fault.deadline)
  flag = fault.flag.map(it => ", {it.title}") else ""
  link: Href = "{site_url}/sites/{fault.site_id}/items/{fault.item_id}"
  "{place}\n{fault.severity.title}, deadline {deadline}{flag}\n{link}\n"
}

// A name may hold any character, and a subject with a line break in it can't be sent.
fn on_one_line(words: Str) -> Text {
  var line = ""
  for char in words.chars {
    line.push_char(if char < ' ' or char == '\u{7f}' { ' ' } else { char })
  }

  line
}

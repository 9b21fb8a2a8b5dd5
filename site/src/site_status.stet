// When a site's next visit is due, and what its status says.
import locale
import time
import ../../src/sites { SiteSummary }

var today = readers_date(Clock.now())

task follow_the_date {
  loop {
    await sleep(1m)
    @today = readers_date(Clock.now())
  }
}

fn readers_date(at: Moment) -> time.Date { locale.local_date(at) else time.date(at) }

// This counts on the reader's calendar, where a day isn't always 24 hours. It's none until the
// first visit, and no recheck moves it.
pub fn due_date(site: SiteSummary) -> time.Date? {
  readers_date(try site.last_full_visit).plus_days(site.days_between_visits)
}

pub view VisitStatus(site: SiteSummary) {
  <div class="statuses">
    match due_date(site) {
      _ if site.is_archived => <span class="status">"Archived"</span>
      some(due) if due < @today => {
        <span class="status danger">"Visit overdue since {locale.date(due)}"</span>
      }
      _ if site.under_way is not none => {}  // The line below is then all that it says.
      some(due) => <span class="status success">"Next visit by {locale.date(due)}"</span>
      none => <span class="status warning">"Never inspected"</span>
    }
    if not site.is_archived and site.under_way is some(visit) {
      <span class="status primary">"{visit.inspector} has started a {visit.kind.noun}"</span>
    }
  </div>
}

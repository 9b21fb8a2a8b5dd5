// The figures and dates that are shown both for one site and for all of them.
import icons { Icon }
import locale
import time
import ../../share/urgency { Flag }
import ../../src/sites { Counts, SiteSummary }
import ./labels { FlagIcon, Outcome, OutcomeIcon }

// The totals over one site's counts, or several. Those that are `is_compact` take less room on a
// phone.
pub view Totals(counts: List<Counts>, is_compact: Bool = false) {
  live failed_repairs =
    counts.sum(it => it.failed_repairs).with_noun("failed repair", "failed repairs")

  <dl class="stats totals" class.compact={is_compact}>
    <Total outcome={:new} count={counts.sum(it => it.new)} hint="Never failed before"/>
    <Total
      outcome={:lingering}
      count={counts.sum(it => it.lingering)}
      hint="With {@failed_repairs}"
    />
    <Total outcome={:returned} count={counts.sum(it => it.returned)} hint="Back after a pass"/>
    <div>
      <dt><span class="square tone claimed"><Icon name={icons.wrench}/></span>"Fixes claimed"</dt>
      <dd>"{counts.sum(it => it.claimed)}"</dd>
      <dd>"Open until passed"</dd>
    </div>
    <div>
      <dt>
        <span class="square severity critical"><Icon name={icons.chevrons_up}/></span>"Critical"
      </dt>
      <dd>"{counts.sum(it => it.critical)}"</dd>
      <dd>"At the latest failure"</dd>
    </div>
    <FlagTotal flag={:late} count={counts.sum(it => it.late)} hint="With no fix waiting"/>
    <FlagTotal flag={:check_due} count={counts.sum(it => it.check_due)} hint="With a fix waiting"/>
  </dl>
}

view FlagTotal(flag: Flag, count: Int, hint: Str) {
  <div>
    <dt><span class="square tone {flag.name}"><FlagIcon flag={flag}/></span>{flag.title}</dt>
    <dd>"{count}"</dd>
    <dd>{hint}</dd>
  </div>
}

view Total(outcome: Outcome, count: Int, hint: Str) {
  <div>
    <dt>
      <span class="square tone {outcome.name}"><OutcomeIcon outcome={outcome}/></span>
      {outcome.title}
    </dt>
    <dd>"{count}"</dd>
    <dd>{hint}</dd>
  </div>
}

var today = readers_date(Clock.now())

task follow_the_date {
  loop {
    await sleep(1m)
    @today = readers_date(Clock.now())
  }
}

fn readers_date(at: Moment) -> time.Date { locale.local_date(at) else time.date(at) }

// This counts on the reader's calendar, where a day isn't always 24 hours. It's none until the
// first visit, and no recheck moves it.
pub fn due_date(site: SiteSummary) -> time.Date? {
  readers_date(try site.last_full_visit).plus_days(site.days_between_visits)
}

pub view VisitStatus(site: SiteSummary) {
  <div class="statuses">
    match due_date(site) {
      _ if site.is_archived => <span class="status">"Archived"</span>
      some(due) if due < @today => {
        <span class="status danger">"Visit overdue since {locale.date(due)}"</span>
      }
      _ if site.under_way is not none => {}  // The line below is then all that it says.
      some(due) => <span class="status success">"Next visit by {locale.date(due)}"</span>
      none => <span class="status warning">"Never inspected"</span>
    }
    if not site.is_archived and site.under_way is some(visit) {
      <span class="status primary">"{visit.inspector} has started a {visit.kind.noun}"</span>
    }
  </div>
}

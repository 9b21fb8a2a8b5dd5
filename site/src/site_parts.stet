// The figures and dates that are shown both for one site and for all of them.
import icons { Icon }
import locale
import ../../src/sites { Counts, SiteSummary }
import ./labels { Outcome, OutcomeIcon }

// The totals over one site's counts, or several.
pub view Totals(counts: List<Counts>) {
  live failed_repairs =
    counts.sum(it => it.failed_repairs).with_noun("failed repair", "failed repairs")

  <dl class="stats totals">
    <Total outcome={:new} count={counts.sum(it => it.new)} hint="Never failed before"/>
    <Total
      outcome={:lingering}
      count={counts.sum(it => it.lingering)}
      hint="With {@failed_repairs}"
    />
    <Total outcome={:returned} count={counts.sum(it => it.returned)} hint="Back after a pass"/>
    <div>
      <dt><span class="square tone claimed"><Icon name={icons.wrench}/></span>"Fixes claimed"</dt>
      <dd>"{counts.sum(it => it.claimed)}"</dd>
      <dd>"Open until passed"</dd>
    </div>
  </dl>
}

view Total(outcome: Outcome, count: Int, hint: Str) {
  <div>
    <dt>
      <span class="square tone {outcome.name}"><OutcomeIcon outcome={outcome}/></span>
      {outcome.title}
    </dt>
    <dd>"{count}"</dd>
    <dd>{hint}</dd>
  </div>
}

pub view VisitStatus(site: SiteSummary) {
  var now = Clock.now()

  if site.is_archived {
    <span class="status">"Archived"</span>
  } else if site.inspector_on_site is some(inspector) {
    <span class="status primary">"{inspector} has started a visit"</span>
  } else if site.due is some(due) {
    if locale.local_date(due) is some(day)
        and locale.local_date(@now) is some(today)
        and day < today {
      <span class="status danger">"Visit overdue since {locale.moment_date(due)}"</span>
    } else {
      <span class="status success">"Next visit by {locale.moment_date(due)}"</span>
    }
  } else {
    <span class="status warning">"Never inspected"</span>
  }
}

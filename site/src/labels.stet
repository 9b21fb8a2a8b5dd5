// The badges and squares that show a fault's state. Each state has an icon as well as a color.
import icons { Icon }
import locale
import ../../share/standing { Label }
import ../../share/urgency { Flag, Severity }
import ../../share/visit_kind { visit_title }
import ../../src/history { Step }

// All that a visit can make of an item. Each name is also a class in style.css.
pub table Outcome | title: Str {
  passed          | "Passed"
  new             | "New"
  lingering       | "Lingering"
  failed_repair   | "Failed repair"
  returned        | "Returned"
  not_seen        | "Not seen"
  unlisted        | "Not listed"
}

pub table outcome_of_label(label: Label) -> Outcome {
  :new       => :new
  :lingering => :lingering
  :returned  => :returned
}

pub fn outcome_of(step: Step) -> Outcome {
  mark = step.mark else return :unlisted
  if mark is :not_seen { return :not_seen }
  label = step.standing.label else return :passed
  if step.standing.is_failed_repair { :failed_repair } else { outcome_of_label(label) }
}

pub view OutcomeIcon(outcome: Outcome) {
  match outcome {
    :passed => <Icon name={icons.check}/>
    :new => <Icon name={icons.asterisk}/>
    :lingering => <Icon name={icons.hourglass}/>
    :failed_repair => <Icon name={icons.wrench}/>
    :returned => <Icon name={icons.rotate_ccw}/>
    :not_seen => <Icon name={icons.eye_off}/>
    :unlisted => <Icon name={icons.dot}/>
  }
}

pub view Badge(outcome: Outcome) {
  <span class="badge tone {outcome.name}"><OutcomeIcon outcome={outcome}/>{outcome.title}</span>
}

pub view FaultBadges(label: Label, is_failed_repair: Bool) {
  <span class="badges">
    <Badge outcome={outcome_of_label(label)}/>
    if is_failed_repair { " " <Badge outcome={:failed_repair}/> }
  </span>
}

pub view SeverityBadge(severity: Severity) {
  <span class="badge severity {severity.name}">
    <SeverityIcon severity={severity}/>{severity.title}
  </span>
}

pub view SeverityIcon(severity: Severity) {
  match severity {
    :critical => <Icon name={icons.chevrons_up}/>
    :major => <Icon name={icons.chevron_up}/>
    :minor => <Icon name={icons.chevron_down}/>
  }
}

pub view FlagBadge(flag: Flag) {
  <span class="badge flag tone {flag.name}"><FlagIcon flag={flag}/>{flag.title}</span>
}

pub view FlagIcon(flag: Flag) {
  match flag {
    :late => <Icon name={icons.alarm_clock}/>
    :check_due => <Icon name={icons.clipboard_check}/>
  }
}

// A square that `is_wide` has room to spell out a failure's rating.
pub view Square(step: Step, is_wide: Bool = false) {
  live outcome = outcome_of(step)
  live rating = step.rating.map(it => ", {it.title}") else ""
  live visit = visit_title(step.visit, step.kind)
  live words = "{@visit}, {locale.moment_date(step.at)}: {@outcome.title}{@rating}"

  <span class="square tone {@outcome.name}" role="img" aria-label={@words} data-tip={@words}>
    <OutcomeIcon outcome={@outcome}/>
    if is_wide and step.rating is some(severity) { {severity.title} }
  </span>
}

// An item's latest visits, with the oldest first.
pub view Trail(steps: List<Step>) {
  <span class="trail">
    for step in steps { <Square step={step}/> }
  </span>
}

pub view Legend() {
  <div class="row legend">
    for outcome in Outcome.all key outcome { <Badge outcome={outcome}/> }
  </div>
}

// Gives words such as "2 returns and 1 failed repair".
pub fn setback_words(returns: Int, failed_repairs: Int) -> Text {
  var parts = List<Text>()
  if returns > 0 { parts.push(returns.with_noun("return", "returns")) }
  if failed_repairs > 0 {
    parts.push(failed_repairs.with_noun("failed repair", "failed repairs"))
  }

  if parts.is_empty() { "No returns or failed repairs" } else { parts.join(" and ") }
}

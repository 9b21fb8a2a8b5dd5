// What's counted of the open faults, drawn as totals or as the badges on a site's card.
import icons { Icon }
import ../../share/urgency { Flag, Severity }
import ../../src/sites { Counts }
import ./labels { FlagIcon, Outcome, OutcomeIcon, SeverityIcon }

// These are in the order of the totals. `colors` has classes from style.css.
table Tally | title: Str              | colors: Literal {
  new       | Outcome.new.title       | "tone new"
  lingering | Outcome.lingering.title | "tone lingering"
  returned  | Outcome.returned.title  | "tone returned"
  claimed   | "Fixes claimed"         | "tone claimed"
  critical  | Severity.critical.title | "severity critical"
  late      | Flag.late.title         | "tone late"
  check_due | Flag.check_due.title    | "tone check_due"
}

table count_of(tally: Tally, counts: Counts) -> Int {
  :new       | _ => counts.new
  :lingering | _ => counts.lingering
  :returned  | _ => counts.returned
  :claimed   | _ => counts.claimed
  :critical  | _ => counts.critical
  :late      | _ => counts.late
  :check_due | _ => counts.check_due
}

view TallyIcon(tally: Tally) {
  match tally {
    :new => <OutcomeIcon outcome={:new}/>
    :lingering => <OutcomeIcon outcome={:lingering}/>
    :returned => <OutcomeIcon outcome={:returned}/>
    :claimed => <Icon name={icons.wrench}/>
    :critical => <SeverityIcon severity={:critical}/>
    :late => <FlagIcon flag={:late}/>
    :check_due => <FlagIcon flag={:check_due}/>
  }
}

// The totals over one site's counts, or several. Those that are `is_compact` take less room on a
// phone.
pub view Totals(counts: List<Counts>, is_compact: Bool = false) {
  live failed_repairs = counts.sum(it => it.failed_repairs)

  <dl class="stats totals" class.compact={is_compact}>
    for tally in Tally.all key tally {
      <div>
        <dt><span class="square {tally.colors}"><TallyIcon tally={tally}/></span>{tally.title}</dt>
        <dd>"{counts.sum(it => count_of(tally, it))}"</dd>
        <dd>{hint(tally, @failed_repairs)}</dd>
      </div>
    }
  </dl>
}

fn hint(tally: Tally, failed_repairs: Int) -> Text {
  match tally {
    :new => "Never failed before"
    :lingering => "With {failed_repairs.with_noun("failed repair", "failed repairs")}"
    :returned => "Back after a pass"
    :claimed => "Open until passed"
    :critical => "At the latest failure"
    :late => "With no fix waiting"
    :check_due => "With a fix waiting"
  }
}

const worst_first: [Tally] = [:critical, :late, :check_due, :returned, :lingering, :new, :claimed]

pub view CountBadges(counts: Counts) {
  <div class="badges">
    if counts.new + counts.lingering + counts.returned == 0 {
      <span class="badge tone passed"><OutcomeIcon outcome={:passed}/>"No open faults"</span>
    }
    for tally in worst_first key tally {
      count = count_of(tally, counts)
      if count == 0 { continue }
      (colors, words) = badge_for(tally, count)
      <span class="badge {colors}"><TallyIcon tally={tally}/>{words}</span>
    }
  </div>
}

// Gives a badge's colors and its words. A claimed fix isn't a kind of fault, so its badge is plain.
fn badge_for(tally: Tally, count: Int) -> (Literal, Text) {
  if tally is :claimed { return ("", "{count.with_noun("fix", "fixes")} to check") }
  (tally.colors, "{count} {tally.title.lower_ascii()}")
}

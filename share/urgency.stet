// How bad a failure is, how long there is to mend it, and what it's called once that has run out.

pub table Severity | title: Str | allows: Duration {
  critical         | "Critical" | 24h
  major            | "Major"    | 168h
  minor            | "Minor"    | 720h
}

// The rating that a failure has until the inspector chooses another.
pub fn first_rating(of_open_fault: Severity?) -> Severity { of_open_fault else :major }

pub table Flag | title: Str {
  late         | "Late"
  check_due    | "Check due"
}

pub fn flag_at(now: Moment, deadline: Moment, has_waiting_fix: Bool) -> Flag? {
  if now <= deadline { return none }
  if has_waiting_fix { :check_due } else { :late }
}

expect flag_at(Moment.epoch(), Moment.epoch(), each(true, false)) is none
expect flag_at(Moment.epoch() + 1ms, Moment.epoch(), false) == :late
expect flag_at(Moment.epoch() + 1ms, Moment.epoch(), true) == :check_due

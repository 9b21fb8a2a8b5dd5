// How a sequence of marks labels one checklist item at one site. Nothing here is saved. A standing
// is always worked out again from the visits, so it can't drift from them.

pub table Mark | title: Str {
  passed       | "Passed"
  failed       | "Failed"
  not_seen     | "Not seen"
}

pub table Label | title: Str {
  new           | "New"
  lingering     | "Lingering"
  returned      | "Returned"
}

// One visit's look at the item. `had_fix` says that the inspector was shown a claimed fix.
pub data Look { mark: Mark, had_fix: Bool = false }

pub data Standing {
  label: Label? = none,  // It's none while no fault is open.
  has_failed: Bool = false,
  is_failed_repair: Bool = false,  // The open fault's latest failure followed a claimed fix.
  returns: Int = 0,
  failed_repairs: Int = 0,
}

pub fn Standing.is_open(self) -> Bool { @label is not none }

// How many times the item was mended, or said to be, and then failed.
pub fn Standing.setbacks(self) -> Int { @returns + @failed_repairs }

table label_of_failure(is_open: Bool, has_failed: Bool) -> Label {
  true  | _     => :lingering
  false | true  => :returned
  false | false => :new
}

pub fn Standing.after(self, look: Look) -> Standing {
  // An item that wasn't seen keeps its state, even if a fix has been claimed.
  claim if look.mark is :not_seen { result == self }

  // Only a pass closes a fault, and only a failure opens one.
  claim if @is_open() { result.is_open() == (look.mark is not :passed) }
  claim if not @is_open() { result.is_open() == (look.mark is :failed) }

  match look.mark {
    :not_seen => self
    :passed => Standing { ..self, label: none, is_failed_repair: false }
    :failed => {
      label = label_of_failure(@is_open(), @has_failed)
      Standing {
        label,
        has_failed: true,
        is_failed_repair: look.had_fix,
        returns: @returns + (if label is :returned { 1 } else { 0 }),
        failed_repairs: @failed_repairs + (if look.had_fix { 1 } else { 0 }),
      }
    }
  }
}

// `looks` begins with the oldest.
pub fn replay(looks: [Look]) -> Standing {
  claim describes(result, looks, looks.size)
  claim result.failed_repairs == looks.count(look => look.mark is :failed and look.had_fix)

  var standing = Standing {}
  for done, look in looks {
    invariant describes(standing, looks, done)

    standing = standing.after(look)
  }

  standing
}

// The standing after each look.
pub fn replay_each(looks: [Look]) -> List<Standing> {
  claim result.size == looks.size
  claim every at in 0..looks.size { describes(result[at], looks, at + 1) }

  var standing = Standing {}, standings = List<Standing>()
  for done, look in looks {
    invariant describes(standing, looks, done) and standings.size == done
    invariant every at in 0..done { describes(standings[at], looks, at + 1) }

    standing = standing.after(look)
    standings.push(standing)
  }

  standings
}

// ## The brief's rules, as statements about the whole sequence

// Whether `standing` is right after the first `count` looks.
pub spec fn describes(standing: Standing, looks: [Look], count: Int) -> Bool {
  standing.has_failed == failed_before(looks, count)
    and standing.is_open() == is_open_before(looks, count)
    and (standing.is_open() or not standing.is_failed_repair)
    and standing.returns == returns_before(looks, count)
    and standing.failed_repairs == failed_repairs_before(looks, count)
    and every at in 0..count {
      if looks[at].mark is :failed
          and (every later in at + 1..count { looks[later].mark is :not_seen }) {
        standing.label == label_at(looks, at) and standing.is_failed_repair == looks[at].had_fix
      }
    }
}

spec fn failed_before(looks: [Look], end: Int) -> Bool {
  any at in 0..end { looks[at].mark is :failed }
}

// A fault is open if some failure has no pass after it.
spec fn is_open_before(looks: [Look], end: Int) -> Bool {
  any at in 0..end {
    looks[at].mark is :failed and every later in at + 1..end { looks[later].mark is not :passed }
  }
}

spec fn label_at(looks: [Look], at: Int) -> Label {
  if not failed_before(looks, at) { return :new }
  if is_open_before(looks, at) { :lingering } else { :returned }
}

pub spec fn returns_before(looks: [Look], end: Int) -> Int {
  range_list(0, end).count(at => looks[at].mark is :failed and label_at(looks, at) is :returned)
}

pub spec fn failed_repairs_before(looks: [Look], end: Int) -> Int {
  range_list(0, end).count(at => looks[at].mark is :failed and looks[at].had_fix)
}

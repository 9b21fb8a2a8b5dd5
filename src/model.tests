// A plain model of visits and fixes, written from SPEC.md and NOTES.md. It calls none of the
// server's code, so that a slip there can't change both. model_check.tests compares the two.
import ../share/standing { Label, Mark }
import ../share/urgency { Flag, Severity }
import ../share/visit_kind { VisitKind }

// Items are numbered in walking order, as in helpers/company.tests. The last is the kitchen's only
// one.
pub const item_count = 3
const fridge = 2

// Something that's tried at one site. A screen that `is_behind` doesn't show the waiting fix.
pub type Event =
  | start(inspector: Text, kind: VisitKind)
  | set_mark(inspector: Text, item: Int, mark: Mark, is_behind: Bool)
  | rate(inspector: Text, item: Int, rating: Severity)
  | finish(inspector: Text)
  | discard(inspector: Text)
  | take_over(inspector: Text)
  | claim_fix(claimant: Text, item: Int, note: Text)  // An inspector is a manager just for this.
  | withdraw_fix(item: Int)
  | set_retired(item: Int, is_retired: Bool)  // This one happens to every site.
  | wait(hours: Int)                          // So does this.
  | skip_kitchen(Bool)
  | set_archived(Bool)

// What the screens should say. A fix is given by its note, and no two have the same one.
pub data OpenFault {
  item: Int,
  label: Label,
  is_failed_repair: Bool,
  fix: Text?,
  last_fix: Text?,
  severity: Severity,
  deadline: Int,  // in hours since the history began
  flag: Flag?,
}

pub data SheetLine { item: Int, mark: Mark?, rating: Severity?, is_stale: Bool }
pub data ReportLine { item: Int, mark: Mark, rating: Severity?, fix: Text?, label: Label? }
pub data Setbacks { item: Int, returns: Int, failed_repairs: Int }
pub data Signed<T> { inspector: Text, kind: VisitKind, lines: List<T> }

data ModelItem {
  history: Text = "",  // p is a pass, f a failure, and F a failed repair.
  is_retired: Bool = false,
  waiting_fix: Text? = none,
  claimant: Text = "",       // of the latest fix
  mark: Mark? = none,        // in the visit that's under way
  rating: Severity? = none,  // likewise
  hours_since_mark: Int = 0,
  is_fix_checked: Bool = false,  // That mark is a pass or a failure, made with the fix on screen.
  open_failures: List<(Int, Severity)> = [],  // since the last pass, each with its hour
  last_fix: Text? = none,
}

table hours_allowed(severity: Severity) -> Int {
  :critical => 24
  :major    => 168
  :minor    => 720
}

fn ModelItem.label(self) -> Label? {
  marks = @history.lower_ascii()
  earlier = try marks.strip_suffix("f")
  if earlier.ends_with("f") { return :lingering }
  if earlier.contains("f") { :returned } else { :new }
}

fn ModelItem.has_fix_by(self, who: Str) -> Bool { @waiting_fix is not none and @claimant == who }

fn ModelItem.has_stale_pass(self) -> Bool {
  @mark == :passed and @label() is not none and @hours_since_mark > 7 * 24
}

// Each run of failures but the first is one return.
fn ModelItem.returns(self) -> Int {
  max(0, @history.split('p').list().count(run => not run.is_empty()) - 1)
}

pub type ModelSite {
  items: List<ModelItem>,
  inspector: Text? = none,  // of the visit that's under way
  kind: VisitKind = :full,  // likewise
  hour: Int = 0,
  skips_kitchen: Bool = false,
  pub readonly is_archived: Bool = false,
  pub readonly due_from: Int? = none,  // the hour from which the next visit is counted
  pub readonly reports: List<Signed<ReportLine>> = [],
}

pub fn ModelSite.new() -> ModelSite { ModelSite { items: List.filled(item_count, ModelItem {}) } }

pub fn ModelSite.allows(self, event: Event) -> Bool {
  match event {
    :set_retired(_, _) | :wait(_) | :skip_kitchen(_) | :set_archived(_) => true
    _ if @is_archived => false
    :start(_, _) if @inspector is not none => true
    :start(_, :full) => not @listed().is_empty()
    :start(_, :recheck) => @items.any(it => it.waiting_fix is not none)
    :set_mark(who, item, :passed, _) if @items[item].has_fix_by(who) => false
    :set_mark(who, item, _, _) => @inspector == who and @listed().has(item)
    :rate(who, item, _) => @inspector == who and @items[item].mark == :failed
    :finish(who) if @items.any(it => it.mark == :passed and it.has_fix_by(who)) => false
    :finish(_) if @items.any(it => it.has_stale_pass()) => false
    :finish(who) => @inspector == who and @items.any(it => it.mark == :passed or it.mark == :failed)
    :discard(who) => @inspector == who
    :take_over(_) => @inspector is not none
    :claim_fix(_, item, _) => @items[item].label() is not none and @items[item].waiting_fix is none
    :withdraw_fix(item) => @items[item].waiting_fix is not none and @inspector is none
  }
}

pub fn ModelSite.apply(edit self, event: Event) {
  if not @allows(event) { return }
  match event {
    :start(who, kind) => if @inspector is none { (@inspector, @kind) = (who, kind) }
    :set_mark(_, item, mark, is_behind) => {
      edit marked = @items[item]
      if mark is not :failed {
        marked.rating = none
      } else if marked.mark != :failed {
        marked.rating = marked.open_failures.last()?.1 else :major
      }

      marked.mark = mark
      marked.hours_since_mark = 0
      marked.is_fix_checked = marked.waiting_fix is not none and not is_behind and mark != :not_seen
    }
    :rate(_, item, rating) => @items[item].rating = rating
    :finish(who) => @finish(who)
    :discard(_) => @end_visit()
    :take_over(who) => @inspector = who
    :claim_fix(who, item, note) => {
      @items[item].waiting_fix = note
      @items[item].claimant = who
    }
    :withdraw_fix(item) => @items[item].waiting_fix = none
    :set_retired(item, is_retired) => @items[item].is_retired = is_retired
    :wait(hours) => {
      @hour += hours
      for edit item in @items { item.hours_since_mark += hours }
    }
    :skip_kitchen(skips) => @skips_kitchen = skips
    :set_archived(is_archived) => @is_archived = is_archived
  }
}

fn ModelSite.finish(edit self, inspector: Str) {
  var lines = List<ReportLine>()
  for item in @listed() {
    edit found = @items[item]
    mark = found.mark else :not_seen
    fix = if mark is :passed or found.is_fix_checked { found.waiting_fix.take() } else { none }
    if fix is not none { found.last_fix = fix }
    if mark is :passed {
      found.history.add("p")
      found.open_failures.clear()
    }

    if mark is :failed {
      found.history.add(if fix is none { "f" } else { "F" })
      found.open_failures.push((@hour, found.rating else panic("a failure has a rating")))
    }

    lines.push(ReportLine { item, mark, rating: found.rating, fix, label: found.label() })
  }

  @reports.push(Signed { inspector, kind: @kind, lines })
  if @kind is :full { @due_from = @hour }
  @end_visit()
}

fn ModelSite.end_visit(edit self) {
  (@inspector, @kind) = (none, :full)
  for edit item in @items {
    (item.mark, item.rating, item.is_fix_checked) = (none, none, false)
  }
}

// The items that a visit would list now, in its order.
fn ModelSite.listed(self) -> List<Int> {
  var claimed = List<Int>(), open = List<Int>(), others = List<Int>()
  for number, item in @items {
    is_off_list = item.is_retired or (@skips_kitchen and number == fridge)
    if item.waiting_fix is not none {
      claimed.push(number)
    } else if item.label() is not none {
      open.push(number)
    } else if item.mark is not none or not is_off_list {
      others.push(number)
    }
  }

  if @kind is :recheck { claimed + open } else { claimed + open + others }
}

pub fn ModelSite.sheet(self) -> Signed<SheetLine>? {
  if @is_archived { return none }
  lines = @listed().map(item => SheetLine {
    item,
    mark: @items[item].mark,
    rating: @items[item].rating,
    is_stale: @items[item].has_stale_pass(),
  })

  Signed { inspector: try @inspector, kind: @kind, lines }
}

pub fn ModelSite.open_faults(self) -> List<OpenFault> {
  var faults = List<OpenFault>()
  for number, item in @items {
    label = item.label() else continue
    is_failed_repair = item.history.ends_with("F")
    deadline = item.open_failures.map(((hour, rating)) => hour + hours_allowed(rating)).sorted()[0]
    flag: Flag = if item.waiting_fix is none { :late } else { :check_due }
    faults.push(OpenFault {
      item: number,
      label,
      is_failed_repair,
      fix: item.waiting_fix,
      last_fix: if is_failed_repair or label is :returned { item.last_fix } else { none },
      severity: item.open_failures.reversed()[0].1,
      deadline,
      flag: if @hour > deadline { flag } else { none },
    })
  }

  faults
}

pub fn Setbacks.total(self) -> Int { @returns + @failed_repairs }

// The items that have had any, with the most first.
pub fn ModelSite.setbacks(self) -> List<Setbacks> {
  all = List.filled_by(item_count, item => Setbacks {
    item,
    returns: @items[item].returns(),
    failed_repairs: @items[item].history.bytes.count(letter => letter == 'F'),
  })

  all.filter(it => it.total() > 0).sorted_by(it => -it.total())
}

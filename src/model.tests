// A plain model of visits and fixes, written from SPEC.md and NOTES.md. It calls none of the
// server's code, so that a slip there can't change both. model_check.tests compares the two.
import ../share/standing { Label, Mark }

// Items are numbered in walking order, as in company.tests. The last is the kitchen's only one.
pub const item_count = 3
const fridge = 2

// Something that's tried at one site. A screen that `is_behind` doesn't show the waiting fix.
pub type Event =
  | start(inspector: Text)
  | set_mark(inspector: Text, item: Int, mark: Mark, is_behind: Bool)
  | finish(inspector: Text)
  | discard(inspector: Text)
  | take_over(inspector: Text)
  | claim_fix(claimant: Text, item: Int, note: Text)  // An inspector is a manager just for this.
  | withdraw_fix(item: Int)
  | set_retired(item: Int, is_retired: Bool)  // This one happens to every site.
  | wait(hours: Int)                          // So does this.
  | skip_kitchen(Bool)
  | set_archived(Bool)

// What the screens should say. A fix is given by its note, and no two have the same one.
pub data OpenFault { item: Int, label: Label, is_failed_repair: Bool, fix: Text? }
pub data SheetLine { item: Int, mark: Mark?, is_stale: Bool }
pub data ReportLine { item: Int, mark: Mark, fix: Text?, label: Label? }
pub data Setbacks { item: Int, returns: Int, failed_repairs: Int }
pub data Signed<T> { inspector: Text, lines: List<T> }

data ModelItem {
  history: Text = "",  // p is a pass, f a failure, and F a failed repair.
  is_retired: Bool = false,
  waiting_fix: Text? = none,
  claimant: Text = "",  // of the latest fix
  mark: Mark? = none,   // in the visit that's under way
  hours_since_mark: Int = 0,
  is_fix_checked: Bool = false,  // That mark is a pass or a failure, made with the fix on screen.
}

fn ModelItem.label(self) -> Label? {
  marks = @history.lower_ascii()
  earlier = try marks.strip_suffix("f")
  if earlier.ends_with("f") { return :lingering }
  if earlier.contains("f") { :returned } else { :new }
}

fn ModelItem.has_fix_by(self, who: Str) -> Bool { @waiting_fix is not none and @claimant == who }

fn ModelItem.has_stale_pass(self) -> Bool {
  @mark == :passed and @label() is not none and @hours_since_mark > 7 * 24
}

// Each run of failures but the first is one return.
fn ModelItem.returns(self) -> Int {
  max(0, @history.split('p').list().count(run => not run.is_empty()) - 1)
}

pub type ModelSite {
  items: List<ModelItem>,
  inspector: Text? = none,  // of the visit that's under way
  skips_kitchen: Bool = false,
  pub readonly is_archived: Bool = false,
  pub readonly reports: List<Signed<ReportLine>> = [],
}

pub fn ModelSite.new() -> ModelSite { ModelSite { items: List.filled(item_count, ModelItem {}) } }

pub fn ModelSite.allows(self, event: Event) -> Bool {
  match event {
    :set_retired(_, _) | :wait(_) | :skip_kitchen(_) | :set_archived(_) => true
    _ if @is_archived => false
    :start(_) => @inspector is not none or not @listed().is_empty()
    :set_mark(who, item, :passed, _) if @items[item].has_fix_by(who) => false
    :set_mark(who, item, _, _) => @inspector == who and @listed().has(item)
    :finish(who) if @items.any(it => it.mark == :passed and it.has_fix_by(who)) => false
    :finish(_) if @items.any(it => it.has_stale_pass()) => false
    :finish(who) => @inspector == who and @items.any(it => it.mark == :passed or it.mark == :failed)
    :discard(who) => @inspector == who
    :take_over(_) => @inspector is not none
    :claim_fix(_, item, _) => @items[item].label() is not none and @items[item].waiting_fix is none
    :withdraw_fix(item) => @items[item].waiting_fix is not none and @inspector is none
  }
}

pub fn ModelSite.apply(edit self, event: Event) {
  if not @allows(event) { return }
  match event {
    :start(who) => if @inspector is none { @inspector = who }
    :set_mark(_, item, mark, is_behind) => {
      edit marked = @items[item]
      marked.mark = mark
      marked.hours_since_mark = 0
      marked.is_fix_checked = marked.waiting_fix is not none and not is_behind and mark != :not_seen
    }
    :finish(who) => @finish(who)
    :discard(_) => @end_visit()
    :take_over(who) => @inspector = who
    :claim_fix(who, item, note) => {
      @items[item].waiting_fix = note
      @items[item].claimant = who
    }
    :withdraw_fix(item) => @items[item].waiting_fix = none
    :set_retired(item, is_retired) => @items[item].is_retired = is_retired
    :wait(hours) => for edit item in @items { item.hours_since_mark += hours }
    :skip_kitchen(skips) => @skips_kitchen = skips
    :set_archived(is_archived) => @is_archived = is_archived
  }
}

fn ModelSite.finish(edit self, inspector: Str) {
  var lines = List<ReportLine>()
  for item in @listed() {
    edit found = @items[item]
    mark = found.mark else :not_seen
    fix = if mark is :passed or found.is_fix_checked { found.waiting_fix.take() } else { none }
    if mark is :passed { found.history.add("p") }
    if mark is :failed {
      found.history.add(if fix is none { "f" } else { "F" })
    }

    lines.push(ReportLine { item, mark, fix, label: found.label() })
  }

  @reports.push(Signed { inspector, lines })
  @end_visit()
}

fn ModelSite.end_visit(edit self) {
  @inspector = none
  for edit item in @items { (item.mark, item.is_fix_checked) = (none, false) }
}

// The items that a visit would list now, in its order.
fn ModelSite.listed(self) -> List<Int> {
  var claimed = List<Int>(), open = List<Int>(), others = List<Int>()
  for number, item in @items {
    is_off_list = item.is_retired or (@skips_kitchen and number == fridge)
    if item.waiting_fix is not none {
      claimed.push(number)
    } else if item.label() is not none {
      open.push(number)
    } else if item.mark is not none or not is_off_list {
      others.push(number)
    }
  }

  claimed + open + others
}

pub fn ModelSite.sheet(self) -> Signed<SheetLine>? {
  if @is_archived { return none }
  lines = @listed().map(item => SheetLine {
    item,
    mark: @items[item].mark,
    is_stale: @items[item].has_stale_pass(),
  })

  Signed { inspector: try @inspector, lines }
}

pub fn ModelSite.open_faults(self) -> List<OpenFault> {
  var faults = List<OpenFault>()
  for number, item in @items {
    label = item.label() else continue
    is_failed_repair = item.history.ends_with("F")
    faults.push(OpenFault { item: number, label, is_failed_repair, fix: item.waiting_fix })
  }

  faults
}

pub fn Setbacks.total(self) -> Int { @returns + @failed_repairs }

// The items that have had any, with the most first.
pub fn ModelSite.setbacks(self) -> List<Setbacks> {
  all = List.filled_by(item_count, item => Setbacks {
    item,
    returns: @items[item].returns(),
    failed_repairs: @items[item].history.bytes.count(letter => letter == 'F'),
  })

  all.filter(it => it.total() > 0).sorted_by(it => -it.total())
}

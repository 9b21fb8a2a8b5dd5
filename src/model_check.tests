// Runs long random histories through the real server, and compares it with model.tests after each
// event. They have two sites, two inspectors and three items, and include calls that should fail.
import calls { Seen }
import random
import server/scenarios { TestClient, wait }
import ../share/standing { Mark }
import ../share/urgency { Severity }
import ../share/visit_kind { VisitKind }
import ./checklist
import ./faults { Fault }
import ./fixes
import ./inspection { WalkId }
import ./main { play }
import ./model { Event, ModelSite, OpenFault, ReportLine, Setbacks, SheetLine, Signed }
import ./repeats
import ./reports
import ./sites
import ./helpers/accounts { invited, signed_in }
import ./helpers/company { Company }
import ./helpers/inspecting { seen_marks }

with scenarios

test "the server agrees with a plain model of visits and fixes" (seed: u64) {
  set_time_limit(10m)
  play(() => {
    (firm, (ian, ian_id)) = (Company(), invited("ian", :inspector))
    firm.change_site(firm.mill, site => site.manager_ids.push(firm.mo_id))
    var real =
      [firm.depot, firm.mill].map(id => RealSite { firm, ian, ian_id, id, began: Clock.now() })
    var models = [ModelSite(), ModelSite()], rng = random.new(seed)
    for step in 0..240 {
      at = rng.below(2)
      event = draw_event(edit rng, models[at], "Fix {step}")
      expect (event, real[at].accepts(event)) == (event, models[at].allows(event))
      for index, edit site in models {
        if index == at or event is :set_retired(_, _) | :wait(_) { site.apply(event) }
      }

      if event is :wait(_) {
        for edit site in real { site.renew_sessions() }
      }

      for index, site in real {
        expect site.open_faults() == models[index].open_faults()
        expect site.sheet() == models[index].sheet()
      }

      if event is :finish(_) { expect real[at].due_from() == models[at].due_from }
      if event is :finish(_) | :set_archived(_) { check_ranking(real, models) }
    }

    // These are read last, to show that nothing since has changed them.
    for index, site in real { expect site.reports() == models[index].reports }
  })
}

// Most events are by whoever has the visit and are about the fridge, so that they build on each
// other.
fn draw_event(edit rng: random.Rng, site: ModelSite, note: Str) -> Event {
  anyone: Text = ["ivy", "ian"][rng.below(2)]
  who = if rng.below(8) == 0 { copy anyone } else { site.sheet()?.inspector else copy anyone }
  item = [0, 1, 2, 2][rng.below(4)]
  mark = [Mark.failed, :failed, :failed, :passed, :passed, :not_seen][rng.below(6)]
  one_in_three = rng.below(3) == 0
  kind = VisitKind.all[rng.below(2)]
  if site.is_archived and one_in_three { return :set_archived(false) }
  if site.sheet() is none and rng.below(2) == 0 { return :start(anyone, kind) }
  match rng.below(52) {
    0..=14 => :set_mark(who, item, mark, one_in_three)
    15..=20 => :finish(who)
    21..=29 => :claim_fix(if one_in_three { "ian" } else { "mo" }, item, note)
    30..=33 => :withdraw_fix(item)
    34 => :start(anyone, kind)
    35 => :take_over(anyone)
    36 => :discard(who)
    37 => :set_retired(item, rng.below(2) == 0)
    38 => :skip_kitchen(rng.below(2) == 0)
    39 => :set_archived(one_in_three)
    40..=47 => :rate(who, item, Severity.all[rng.below(3)])
    else => :wait(if one_in_three { 169 } else { 85 })  // No sum of these is just on a limit.
  }
}

// One site on the real server, with the ids that its people's screens last had.
data RealSite {
  firm: Company,
  ian: TestClient,
  ian_id: Text,
  id: Text,
  began: Moment,
  walk_id: Text = "",
  fix_ids: Map<Int, Text> = Map(),          // each item's latest
  earlier_fix_ids: Map<Int, Text> = Map(),  // and the one before, which a stale screen would send
}

// A history can go on for longer than a session lasts.
fn RealSite.renew_sessions(edit self) {
  @firm = Company { ..@firm, admin: signed_in("admin"), ivy: signed_in("ivy"), mo: signed_in("mo") }
  @ian = signed_in("ian")
}

fn RealSite.accepts(edit self, event: Event) -> Bool {
  @send(event) catch refusal {
    // A mutation that broke one of the rules on saved data would fail in another way.
    expect refusal.kind is :invalid | :forbidden | :not_found
    return false
  }

  true
}

fn RealSite.send(edit self, event: Event) {
  (walk, ids) = (WalkId { site_id: @id, id: @walk_id }, @item_ids())
  match event {
    :start(who, kind) => @walk_id = @inspector(who).send(Server.inspection.start(@id, kind)).id
    :set_mark(who, item, mark, is_behind) => {
      shown_id = if is_behind { @earlier_fix_ids.get(item) } else { @shown_fix_id(item) }
      @inspector(who).send(Server.inspection.set_mark(ids[item], walk, mark, shown_id))
    }
    :rate(who, item, rating) => {
      @inspector(who).send(Server.inspection.rate(ids[item], walk, rating))
    }
    :finish(who) => {
      _ = @inspector(who).send(Server.inspection.finish(walk, seen_marks(@ian, @id)))
    }
    :discard(who) => @inspector(who).send(Server.inspection.discard(walk))
    :take_over(who) => @inspector(who).send(Server.inspection.take_over(walk))
    :claim_fix(who, item, note) => {
      @claim_fix(who, item, note)
      if @fix_ids.get(item) is some(earlier) { @earlier_fix_ids[item] = earlier }
      @fix_ids[item] = @shown_fix_id(item) else panic("the fix isn't shown")
    }
    :withdraw_fix(item) => {
      @firm.mo.send(Server.fixes.withdraw(@id, ids[item], @fix_ids.get(item) else ""))
    }
    :set_retired(item, is_retired) => {
      @firm.admin.send(Server.checklist.set_retired(ids[item], is_retired))
    }
    :wait(hours) => wait(1h * hours, jumps: 1)
    :skip_kitchen(skips) => @firm.change_site(@id, site => {
      site.skipped_area_ids = if skips { [@firm.kitchen] } else { [] }
    })
    :set_archived(is_archived) => @firm.change_site(@id, site => { site.is_archived = is_archived })
  }
}

fn RealSite.claim_fix(self, who: Str, item: Int, note: Str) {
  seen = Seen.of(@fault(item)?.last_failed_in else 0)
  recording = Server.fixes.record(@id, @item_ids()[item], seen, note)
  if who == "mo" { return @firm.mo.send(recording) }

  @firm.set_role(@ian_id, :manager)
  @firm.change_site(@id, site => site.manager_ids.push(@ian_id))
  @ian.send(recording) catch refusal {
    @firm.set_role(@ian_id, :inspector)
    fail refusal
  }

  @firm.set_role(@ian_id, :inspector)
}

fn RealSite.inspector(self, name: Str) -> read TestClient {
  if name == "ian" { @ian } else { @firm.ivy }
}

fn RealSite.item_ids(self) -> List<Text> { [@firm.door, @firm.alarm, @firm.fridge] }

fn RealSite.number_of(self, item_id: Str) -> Int {
  @item_ids().find(item_id) else panic("there's no such item")
}

fn RealSite.faults(self) -> List<Fault> { @firm.mo.send(Server.sites.detail(@id)).faults }

fn RealSite.fault(self, item: Int) -> Fault? {
  @faults().first_where(fault => @number_of(fault.item_id) == item)
}

fn RealSite.shown_fix_id(self, item: Int) -> Text? { @fault(item)?.fix?.id }

// ## What the server says, in the model's terms

// All of the calls take less than an hour.
fn RealSite.hour_of(self, moment: Moment) -> Int { (moment - @began).ms() / 1h.ms() }

fn RealSite.due_from(self) -> Int? {
  @firm.mo.send(Server.sites.detail(@id)).summary.last_full_visit.map(moment => @hour_of(moment))
}

fn RealSite.open_faults(self) -> List<OpenFault> {
  @faults().map(fault => OpenFault {
    item: @number_of(fault.item_id),
    label: fault.label,
    is_failed_repair: fault.is_failed_repair,
    fix: fault.fix?.note,
    last_fix: fault.last_fix?.note,
    severity: fault.severity,
    deadline: @hour_of(fault.deadline),
    flag: fault.flag,
  })
}

fn RealSite.sheet(self) -> Signed<SheetLine>? {
  sheet = @ian.send(Server.inspection.sheet(@id)) catch refusal {
    expect refusal.kind is :invalid | :not_found
    return none
  }

  lines = sheet.lines.map(line => SheetLine {
    item: @number_of(line.stop.item_id),
    mark: line.mark,
    rating: line.rating,
    is_stale: line.has_stale_pass,
  })

  Signed { inspector: sheet.inspector, kind: sheet.kind, lines }
}

fn RealSite.reports(self) -> List<Signed<ReportLine>> {
  @firm.mo.send(Server.reports.list(@id)).map(summary => {
    entries = @firm.mo.send(Server.reports.report(@id, summary.number)).entries
    lines = entries.map(entry => ReportLine {
      item: @number_of(entry.item_id),
      mark: entry.step.mark else panic("an entry has no mark"),
      rating: entry.step.rating,
      fix: entry.fix?.note,
      label: entry.step.standing.label,
    })

    Signed { inspector: summary.inspector, kind: summary.kind, lines }
  })
}

// Sites that tie may come in either order.
fn check_ranking(real: [RealSite], models: [ModelSite]) {
  ranking = real[0].firm.admin.send(Server.repeats.by_site())
  expect ranking.size == models.count(site => not site.is_archived and not site.reports.is_empty())
  var totals = List<Int>()
  for ranked in ranking {
    at = real.find_where(site => site.id == ranked.id) else panic("there's no such site")
    expect models[at].setbacks() == ranked.repeats.map(repeat => Setbacks {
      item: real[at].number_of(repeat.item_id),
      returns: repeat.standing.returns,
      failed_repairs: repeat.standing.failed_repairs,
    })

    totals.push(models[at].setbacks().sum(it => it.total()))
  }

  expect totals == totals.sorted().reversed()
}

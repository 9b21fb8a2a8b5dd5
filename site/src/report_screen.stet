// The report of one finished visit, and the table that leads to a site's reports.
import icons { Icon }
import locale
import extra/data_table { column }
import ../../share/visit_kind { visit_title }
import ../../src/reports { Entry }
import ./fault_parts { ClaimedFix }
import ./labels { FaultBadges, SeverityBadge, Square }
import ./layout { BackLink, Shell }
import ./photo_parts { Gallery }

table Section | title: Str {
  failed      | "Failed"
  carried     | "Not seen, so still open"
  closed      | "Closed by this visit"
  not_seen    | "Not seen"
  passed      | "Passed"
}

fn section_of(entry: Entry) -> Section {
  match entry.step.mark {
    some(:failed) => :failed
    some(:passed) => if entry.closed_fault { :closed } else { :passed }
    else => if entry.step.standing.is_open() { :carried } else { :not_seen }
  }
}

view ReportScreen(site_id: Text, number: Int) at "/sites/{site_id}/visits/{number}" in Shell {
  live report = await Server.reports.report(site_id, number)
  live summary = @report.summary
  live title = visit_title(number, @summary.kind)

  <title>"{@title} to {@report.site}"</title>
  <div class="stack reading">
    <div class="row spread">
      <hgroup>
        <BackLink href="/sites/{site_id}">{@report.site}</BackLink>
        <h1>{@title}</h1>
        <p>"{locale.date_time(@summary.finished)}, by {@summary.inspector}"</p>
        <p>"{@summary.passed} passed, {@summary.failed} failed, {@summary.not_seen} not seen"</p>
      </hgroup>
      <button class="screen-only" on.click={Window.print()}>
        <Icon name={icons.printer}/>"Print"
      </button>
    </div>
    for section in Section.all key section {
      entries = @report.entries.filter(entry => section_of(entry) == section)
      if entries.is_empty() { continue }
      <h2 class="group">{section.title}</h2>
      <ul class="card entries">
        for entry in entries key entry.item_id { <ReportEntry site_id={site_id} entry={entry}/> }
      </ul>
    }
  </div>
}

view ReportEntry(site_id: Text, entry: Entry) {
  live standing = entry.step.standing

  <li>
    <Square step={entry.step}/>
    <div class="stack tight">
      <div class="row spread">
        <span>
          <strong>{entry.title}</strong> <small class="muted beside">" · {entry.area}"</small>
        </span>
        if @standing.label is some(label) {
          <span class="row tight">
            if entry.step.rating is some(rating) { <SeverityBadge severity={rating}/> " " }
            <FaultBadges label={label} is_failed_repair={@standing.is_failed_repair}/>
          </span>
        }
      </div>
      <Evidence site_id={site_id} entry={entry}/>
    </div>
  </li>
}

pub view Evidence(site_id: Text, entry: Entry) {
  if not entry.note.is_empty() { <p class="note">{entry.note}</p> }
  <Gallery site_id={site_id} ids={entry.photo_ids} title={entry.title}/>
  if entry.fix is some(fix) { <ClaimedFix fix={fix}/> }
}

pub view VisitTable(site_id: Text) {
  live visits = Server.reports.list(site_id)
  live columns = [
    column("number", "Visit"),
    column("finished", "Finished"),
    column("inspector", "Inspector"),
    column("passed", "Passed"),
    column("failed", "Failed"),
    column("not_seen", "Not seen"),
  ]
  live table =
    data_table.table(@visits, visit => "{visit.number}", @columns, default_sort: "-number")

  <data_table.Table table={@table} label="Visits" empty="No visit has been finished here yet.">
    view cell(visit, field) {
      match field {
        "number" => <a class="row-link" href="/sites/{site_id}/visits/{visit.number}">
          {visit_title(visit.number, visit.kind)}
        </a>
        "finished" => "{locale.moment_date(visit.finished)}"
        else => "{@table.cell_text(visit, field)}"
      }
    }
  </data_table.Table>
  <data_table.Footer table={@table}/>
}

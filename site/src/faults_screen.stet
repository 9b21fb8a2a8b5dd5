// Every open fault in one table, to search, filter and download.
import browser
import csv
import icons { Icon }
import locale
import time
import zone
import extra/data_table { DataTable, FilterOption, column }
import ../../share/standing { Label }
import ../../share/urgency { Flag, Severity }
import ../../src/faults { FaultRow, Stage }
import ./labels { FaultBadges, FlagBadge, SeverityBadge }
import ./layout { Shell }

table stage_title(stage: Stage) -> Str {
  :to_fix      => "To fix"
  :fix_claimed => "Fix claimed"
}

view FaultsScreen() at "/faults" in Shell {
  live rows = await Server.faults.list()
  live labels = Label.all.map(label => FilterOption { value: label.name, label: label.title })
  live severities = Severity.all.map(it => FilterOption { value: it.name, label: it.title })
  live flags = Flag.all.map(flag => FilterOption { value: flag.name, label: flag.title })
  live repairs = [FilterOption { value: "true", label: "Failed repair" }]
  live stages =
    Stage.all.map(stage => FilterOption { value: stage.name, label: stage_title(stage) })
  live columns = [
    column("fault.title", "Fault", cell_class: "wrap", also_shows: ["fault.note"]),
    column("site", "Site", filter: true, cell_class: "folds"),
    column("fault.area", "Area", cell_class: "folds"),
    column("fault.label", "Label", options: @labels),
    column("fault.is_failed_repair", "Repair", options: @repairs, hidden: true),
    column("stage", "Stage", options: @stages),
    column("fault.severity", "Severity", options: @severities),
    column("fault.flag", "Flag", options: @flags),
    column("fault.deadline", "Deadline", cell_class: "folds"),
    column("fault.since", "Open since"),
  ]
  live table = data_table.table(
    @rows,
    row => row.site_id + row.fault.item_id,
    @columns,
    default_sort: "fault.deadline",
  )

  <title>"Open faults"</title>
  <header>
    <hgroup>
      <h1>"Open faults"</h1><p>"Everything that has failed, and hasn't passed since."</p>
    </hgroup>
    <button on.click={download(@table.matching_rows())}>
      <Icon name={icons.download}/>"Download CSV"
    </button>
  </header>
  <DataTable table={@table} label="Open faults" empty="No faults are open.">
    view cell(row, field) { <FaultCell row={row} field={field}/> }
  </DataTable>
}

view FaultCell(row: FaultRow, field: Text) {
  fault = row.fault

  match field {
    "site" => <a href="/sites/{row.site_id}">{row.site}</a>
    "fault.area" => "{fault.area}"
    "fault.label" => <FaultBadges label={fault.label} is_failed_repair={fault.is_failed_repair}/>
    "stage" => "{stage_title(row.stage)}"
    "fault.is_failed_repair" => if fault.is_failed_repair { "Failed repair" }
    "fault.severity" => <span class="badges"><SeverityBadge severity={fault.severity}/></span>
    "fault.flag" => if fault.flag is some(flag) {
      <span class="badges"><FlagBadge flag={flag}/></span>
    }
    "fault.deadline" => "{locale.date_time(fault.deadline)}"
    "fault.since" => "{locale.moment_date(fault.since)}"
    else => {
      <div class="titled">
        <strong><a href="/sites/{row.site_id}/items/{fault.item_id}">{fault.title}</a></strong>
        <small>{fault.note}</small>
      </div>
    }
  }
}

fn download(rows: [FaultRow]) {
  var sheet = csv.Writer.for_people(',')
  sheet.write_row([
    "Site", "Area", "Item", "Label", "Failed repair", "Open since", "Note", "Claimed fix",
    "Severity", "Flag", "Deadline",
  ])
  for FaultRow { site, fault, .. } in rows {
    sheet.write_row([
      site,
      fault.area,
      fault.title,
      fault.label.title,
      if fault.is_failed_repair { "Yes" } else { "No" },
      "{locale.local_date(fault.since) else time.date(fault.since)}",
      fault.note,
      fault.fix?.note else "",
      fault.severity.title,
      fault.flag?.title else "",
      readers_time(fault.deadline),
    ])
  }

  // Excel needs the byte-order mark to read letters that aren't ASCII.
  Files.download(File(["\u{feff}{sheet.take_text()}"], "open-faults.csv"))
}

// A spreadsheet reads this as a date and a time.
fn readers_time(at: Moment) -> Text {
  offset = locale.utc_offset(at) else return zone.format("%Y-%m-%d %H:%M UTC", at)
  zone.format("%Y-%m-%d %H:%M", at + offset)
}

// Every open fault in one table, to search, filter and download.
import browser
import csv
import icons { Icon }
import locale
import time
import extra/data_table { DataTable, FilterOption, column }
import ../../share/standing { Label }
import ../../src/faults { FaultRow, Stage }
import ./labels { FaultBadges }
import ./layout { Shell }

table stage_title(stage: Stage) -> Str {
  :to_fix      => "To fix"
  :fix_claimed => "Fix claimed"
}

view FaultsScreen() at "/faults" in Shell {
  live rows = await Server.faults.list()
  live labels = Label.all.map(label => FilterOption { value: label.name, label: label.title })
  live stages =
    Stage.all.map(stage => FilterOption { value: stage.name, label: stage_title(stage) })
  live columns = [
    column("fault.title", "Fault", cell_class: "wrap", also_shows: ["fault.note"]),
    column("site", "Site", filter: true),
    column("fault.area", "Area"),
    column("fault.label", "Label", options: @labels),
    column("stage", "Stage", options: @stages),
    column("fault.since", "Open since"),
  ]
  live table = data_table.table(
    @rows,
    row => row.site_id + row.fault.item_id,
    @columns,
    default_sort: "fault.since",
  )

  <title>"Open faults"</title>
  <header>
    <hgroup>
      <h1>"Open faults"</h1><p>"Everything that has failed, and hasn't passed since."</p>
    </hgroup>
    <button on.click={download(@table.matching_rows())}>
      <Icon name={icons.download}/>"Download CSV"
    </button>
  </header>
  <DataTable table={@table} label="Open faults" empty="No faults are open.">
    view cell(row, field) { <FaultCell row={row} field={field}/> }
  </DataTable>
}

view FaultCell(row: FaultRow, field: Text) {
  fault = row.fault

  match field {
    "site" => <a href="/sites/{row.site_id}">{row.site}</a>
    "fault.area" => "{fault.area}"
    "fault.label" => <FaultBadges label={fault.label} is_failed_repair={fault.is_failed_repair}/>
    "stage" => "{stage_title(row.stage)}"
    "fault.since" => "{locale.moment_date(fault.since)}"
    else => {
      <div class="titled">
        <strong><a href="/sites/{row.site_id}/items/{fault.item_id}">{fault.title}</a></strong>
        <small>{fault.note}</small>
      </div>
    }
  }
}

fn download(rows: [FaultRow]) {
  var sheet = csv.Writer.for_people(',')
  sheet.write_row([
    "Site", "Area", "Item", "Label", "Failed repair", "Open since", "Note", "Claimed fix",
  ])
  for FaultRow { site, fault, .. } in rows {
    sheet.write_row([
      site,
      fault.area,
      fault.title,
      fault.label.title,
      if fault.is_failed_repair { "Yes" } else { "No" },
      "{locale.local_date(fault.since) else time.date(fault.since)}",
      fault.note,
      fault.fix?.note else "",
    ])
  }

  // Excel needs the byte-order mark to read letters that aren't ASCII.
  Files.download(File(["\u{feff}{sheet.take_text()}"], "open-faults.csv"))
}

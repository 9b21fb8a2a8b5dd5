// A site's items against its latest visits, where a fault that comes back shows as a pattern.
import locale
import extra/data_table { Column, column }
import ../../src/timelines { GridRow }
import ./labels { Legend, Square }

pub view HistoryGrid(site_id: Text) {
  live loaded = Server.timelines.grid(site_id)

  rows = @loaded else return

  if rows.is_empty() {
    <p class="empty">"The history will begin with the first visit."</p>
  } else {
    <Legend/>
    <Grid site_id={site_id} rows={rows}/>
  }
}

view Grid(site_id: Text, rows: List<GridRow>) {
  // Every row has a step for each of the same visits. Each of those columns is named by its number.
  live visit_columns = (rows.first()?.trail else []).map(step => {
    column("{step.visit}", locale.moment_date(step.at, :month_and_day), has_data: false)
  })

  live item_column: List<Column> = [column("title", "Item", cell_class: "wrap")]
  live columns = @item_column + @visit_columns
  live table = data_table.table(rows, row => copy row.item_id, @columns)

  <data_table.Table table={@table} label="History" cards={false} class="pin-first history">
    view cell(row, field) {
      if row.trail.first_where(it => "{it.visit}" == field) is some(step) {
        <Square step={step} is_wide={true}/>
      } else {
        <a href="/sites/{site_id}/items/{row.item_id}">{row.title}</a>
        <small class="muted beside">" · {row.area}"</small>
      }
    }
  </data_table.Table>
  <data_table.Footer table={@table}/>
}

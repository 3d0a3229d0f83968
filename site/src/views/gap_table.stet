// The table of gaps that opens a client's sheet.
import fields
import extra/data_table { Column, Query }
import ../rules/countries
import ../rules/sheets { GapRow }
import ../rules/wording
import ./marks { DueDate, OutlookLabel }

// A row's plain cells. `position` is the gap's place in the list that the table was given.
pub data GapCells { position: Int, title: Text, country: Text }
pub GapCells is fields.Fields

// It has one page and can't be sorted, so that it's printed whole, and in the copied text's order.
pub view GapTable(rows: List<GapRow>) {
  live cells = List.filled_by(rows.size, position => GapCells {
    position,
    title: rows[position].title,
    country: countries.name(rows[position].gap.country),
  })

  live columns = gap_columns()
  live query = Query { page_size: rows.size }
  live table = data_table.table(@cells, row => "{row.position}", @columns, query: @query)

  <data_table.Table table={@table} label="Gaps" class="gap-table">
    view cell(row, field) {
      gap = rows.get(row.position)?.gap else return
      match (field, gap.closing) {
        ("country", _) if wording.spent_note(gap) is some(note) => <span>
          "{row.country} "<small>"({note})"</small>
        </span>
        ("outlook", _) => <OutlookLabel outlook={gap.outlook}/>
        ("filing", some(closing)) => "{closing.number.written}"
        ("date", some(closing)) => <DueDate date={closing.date}/>
        else => "{@table.cell_text(row, field)}"
      }
    }
  </data_table.Table>
}

fn gap_columns() -> List<Column> {
  [
    data_table.column("title", "Invention", sortable: false, cell_class: "wrap"),
    data_table.column("country", "Country", sortable: false),
    data_table.column("outlook", "Outlook", has_data: false),
    data_table.column("filing", "Filing", has_data: false),
    data_table.column("date", "Open until", has_data: false),
  ]
}

// A table of filings, with all that's recorded about each.
import fields
import locale
import router
import time { Date }
import unicode
import extra/data_table { Column, Query }
import ../rules/deadlines { lacks_deadline }
import ../rules/filing { Filing }
import ../rules/numbers { Number }
import ./marks { DueDate, Flag, StatusLabel }

// What the table sorts and searches. `position` is the filing's place in the list that it was
// given.
pub data Line {
  position: Int,
  id: Text,
  number: Text,
  // What's in the search box, if that's a way to write this number.
  sought_as: Text = "",
  title: Text,
  client: Text,
  kind: Text,
  status: Text,
  filed: Date,
}

pub Line is fields.Fields

// `lit` has the ids of the filings to highlight.
pub view FilingTable(filings: List<Filing>, lit: List<Text>) {
  live lines = lines_for(filings)
  live columns = family_columns()
  live table = data_table.table(@lines, line => line.id, @columns, default_sort: "filed")

  <data_table.Table table={@table} label="Filings" class="filings sheet">
    view cell(line, field) {
      shown = filings.get(line.position) else return
      <Cell
        filing={shown}
        field={field}
        plain={@table.cell_text(line, field)}
        is_lit={lit.has(line.id)}
      />
    }
  </data_table.Table>
  if filings.size > data_table.Query {}.page_size { <data_table.Footer table={@table}/> }
}

// The same for a whole docket, with a search box and a link to each filing's family.
pub view DocketTable(filings: List<Filing>) {
  var query = Query {}
  live sought = Number.parse(unicode.trim(@query.search))?.id
  live found =
    filings.find_where(filing => @sought == filing.number.id).map(at => (at, @query.search))
  live lines = with_spelling(lines_for(filings), @found)
  live columns = docket_columns()
  live table = data_table.table(
    @lines,
    line => line.id,
    @columns,
    query: @query,
    default_sort: "-filed",
    on.query: @query = value,
  )

  <data_table.DataTable table={@table} label="Filings" class="filings sheet">
    view cell(line, field) {
      shown = filings.get(line.position) else return
      <Cell filing={shown} field={field} plain={@table.cell_text(line, field)}/>
    }
  </data_table.DataTable>
}

fn lines_for(filings: [Filing]) -> List<Line> {
  List.filled_by(filings.size, position => {
    it = filings[position]
    Line {
      position,
      id: it.id(),
      number: it.number.written,
      title: it.title,
      client: it.client,
      kind: it.kind,
      status: it.status.label,
      filed: it.filed,
    }
  })
}

// The table only matches text, so the filing that was found by its number is given that text.
fn with_spelling(take lines: List<Line>, found: (Int, Text)?) -> List<Line> {
  if found is some((at, spelling)) { lines[at].sought_as = spelling }
  lines
}

fn family_columns() -> List<Column> {
  [
    data_table.column("number", "Number", also_shows: ["id", "sought_as"]),
    data_table.column("kind", "Kind"),
    data_table.column("status", "Status", filter: true),
    data_table.column("filed", "Filed"),
    data_table.column("earlier", "Links to", has_data: false),
    data_table.column("deadlines", "Recorded deadlines", cell_class: "wrap", has_data: false),
  ]
}

fn docket_columns() -> List<Column> {
  var columns = family_columns().filter(column => column.field != "kind")
  columns.insert(1, data_table.column("title", "Invention", cell_class: "wrap"))
  columns.insert(2, data_table.column("client", "Client", filter: true))
  columns
}

view Cell(filing: Filing, field: Str, plain: Str, is_lit: Bool = false) {
  match field {
    "number" if is_lit => <mark>{plain}<span class="sr-only">" meets the search"</span></mark>
    "title" => <a href={router.with_current_query("/families/{filing.id()}")}>{plain}</a>
    "filed" => "{locale.date(filing.filed)}"
    "status" => <StatusLabel status={filing.status}/>
    "earlier" => <div>
      for number in filing.earlier key number.id { <div>{number.written}</div> }
    </div>
    "deadlines" => <Deadlines filing={filing}/>
    else => "{plain}"
  }
}

view Deadlines(filing: Filing) {
  <div class="deadlines">
    for i, deadline in filing.deadlines key i {
      <div>
        "{deadline.action}: "
        if deadline.due is some(date) {
          <DueDate date={date}/>
        } else {
          <Flag>"No date recorded"</Flag>
        }
      </div>
    }
    if filing.deadlines.is_empty() and lacks_deadline(filing) {
      <Flag>"No deadline recorded"</Flag>
    }
  </div>
}

// The tables of filings, with all that's recorded about each: a family's, and a whole docket's.
import fields
import locale
import router
import time { Date }
import unicode
import extra/data_table { Column, Query }
import ../rules/deadlines { lacks_deadline }
import ../rules/filing { Filing }
import ../rules/numbers { Number }
import ./marks { DueDate, Flag, StatusLabel }

// What a family's table sorts by. `position` is the filing's place in the list that it was given.
pub data FilingRow { position: Int, id: Text, number: Text, kind: Text, status: Text, filed: Date }
pub FilingRow is fields.Fields

// `lit` has the ids of the filings to highlight.
pub view FilingTable(filings: List<Filing>, lit: List<Text>) {
  live rows = List.filled_by(filings.size, at => filing_row(at, filings[at]))
  live columns = family_columns()
  live table = data_table.table(@rows, row => row.id, @columns, default_sort: "filed")

  <data_table.Table table={@table} label="Filings" class="filings sheet">
    view cell(row, field) {
      shown = filings.get(row.position) else return
      <Cell
        filing={shown}
        field={field}
        plain={@table.cell_text(row, field)}
        is_lit={lit.has(row.id)}
      />
    }
  </data_table.Table>
  if filings.size > data_table.Query {}.page_size { <data_table.Footer table={@table}/> }
}

fn filing_row(position: Int, filing: Filing) -> FilingRow {
  FilingRow {
    position,
    id: filing.id(),
    number: filing.number.written,
    kind: filing.kind,
    status: filing.status.label,
    filed: filing.filed,
  }
}

fn family_columns() -> List<Column> {
  columns: List<Column> = [data_table.column("number", "Number"), data_table.column("kind", "Kind")]
  columns + shared_columns()
}

// What a docket's table sorts and searches.
pub data DocketRow {
  position: Int,
  id: Text,
  number: Text,
  // The table only looks for words in a row's texts, and a number has too many spellings to list.
  // So this has the one that's being searched for, and is blank in every other filing's row.
  other_spelling: Text,
  title: Text,
  client: Text,
  status: Text,
  filed: Date,
}

pub DocketRow is fields.Fields

// This one has a search box, and a link to each filing's family.
pub view DocketTable(filings: List<Filing>) {
  var query = Query {}
  live sought = recorded_number(@query.search, filings)
  live rows = List.filled_by(filings.size, at => docket_row(at, filings[at], @sought))
  live columns = docket_columns()
  live table = data_table.table(
    @rows,
    row => row.id,
    @columns,
    query: @query,
    default_sort: "-filed",
    on.query: @query = value,
  )

  <data_table.DataTable table={@table} label="Filings" class="filings sheet">
    view cell(row, field) {
      shown = filings.get(row.position) else return
      <Cell filing={shown} field={field} plain={@table.cell_text(row, field)}/>
    }
  </data_table.DataTable>
}

// The number just as it's typed, if a filing has it. Any other search leaves the rows as they are.
fn recorded_number(typed: Str, filings: [Filing]) -> Number? {
  number = try Number.parse(unicode.trim(typed))
  if not filings.any(filing => filing.id() == number.id) { return none }
  Number { ..number, written: typed }
}

fn docket_row(position: Int, filing: Filing, sought: Number?) -> DocketRow {
  DocketRow {
    position,
    id: filing.id(),
    number: filing.number.written,
    other_spelling: if sought is some(it) and it.id == filing.id() { it.written } else { "" },
    title: filing.title,
    client: filing.client,
    status: filing.status.label,
    filed: filing.filed,
  }
}

fn docket_columns() -> List<Column> {
  columns: List<Column> = [
    data_table.column("number", "Number", also_shows: ["id", "other_spelling"]),
    data_table.column("title", "Invention", cell_class: "wrap"),
    data_table.column("client", "Client", filter: true),
  ]
  columns + shared_columns()
}

// The columns that both tables end with.
fn shared_columns() -> List<Column> {
  [
    data_table.column("status", "Status", filter: true),
    data_table.column("filed", "Filed"),
    data_table.column("earlier", "Links to", has_data: false),
    data_table.column("deadlines", "Recorded deadlines", cell_class: "wrap", has_data: false),
  ]
}

view Cell(filing: Filing, field: Str, plain: Str, is_lit: Bool = false) {
  match field {
    "number" if is_lit => <mark>{plain}<span class="sr-only">" meets the search"</span></mark>
    "title" => <a href={router.with_current_query("/families/{filing.id()}")}>{plain}</a>
    "filed" => "{locale.date(filing.filed)}"
    "status" => <StatusLabel status={filing.status}/>
    "earlier" => <div>
      for number in filing.earlier key number.id { <div>{number.written}</div> }
    </div>
    "deadlines" => <Deadlines filing={filing}/>
    else => "{plain}"
  }
}

view Deadlines(filing: Filing) {
  <div class="deadlines">
    for i, deadline in filing.deadlines key i {
      <div>
        "{deadline.action}: "
        if deadline.due is some(date) {
          <DueDate date={date}/>
        } else {
          <Flag>"No date recorded"</Flag>
        }
      </div>
    }
    if filing.deadlines.is_empty() and lacks_deadline(filing) {
      <Flag>"No deadline recorded"</Flag>
    }
  </div>
}

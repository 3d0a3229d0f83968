// Reads a docket, which is a CSV file with a row for each filing.
import csv
import time { Date }
import unicode
import ./cells { items_in, read_date, read_deadline, read_number, read_status }
import ./clients { client_key, no_client }
import ./filing { Filing }
import ./lookalikes { first_mistake }

pub const sample: Str = embed "sample.csv"

// The sample's deadlines are counted from the day of its records, so that it never goes stale.
pub const sample_date = Date { year: 2027, month: 1, day: 8 }

const columns: List<Text> = [
  "number", "title", "client", "kind", "status", "filed", "earlier", "deadlines",
]

pub data Unreadable { why: Text }

// One bad row refuses the whole docket, since skipping it could show a gap where there's a filing.
pub fn read_docket(text: Str) -> List<Filing> fails Unreadable {
  // Applications that were filed on different days are never merged, whatever their numbers.
  claim if succeeds {
    every a in result {
      every b in result { a.id() != b.id() or a.filed == b.filed }
    }
  }

  var (rows, row_numbers) = read_rows(text) catch csv.ParseError(problem) {
    fail Unreadable { why: "That isn't valid CSV ({problem})." }
  }

  if rows.is_empty() { fail Unreadable { why: "It has no filings." } }
  unify_clients(edit rows)
  if first_mistake(rows, row_numbers) is some(why) { fail Unreadable { why } }
  rows
}

// A client is spelled as in its first row, and a name that's only punctuation is blank.
fn unify_clients(edit rows: List<Filing>) {
  var spellings = Map<Text, Text>()
  spellings[""] = ""
  spellings[client_key(no_client)] = no_client
  for edit row in rows {
    name = unicode.words(row.client).join(" ")
    row.client = spellings.get_or_insert(client_key(name), name)
  }
}

// Also returns the number that a spreadsheet shows beside each row.
fn read_rows(text: Str) -> (List<Filing>, List<Int>) {
  // Only the header can be trusted to show the separator, since cells have semicolons of their own.
  var reader = csv.named_reader(text, csv.guess_separator(text.cut('\n').0))
  reader.rename_columns(name => name.trim().lower_ascii())
  if columns.first_where(name => not reader.names.has(name)) is some(name) {
    fail Unreadable { why: "It has no “{name}” column." }
  }

  var rows = List<Filing>(), row_numbers = List<Int>()
  while reader.next() {
    if reader.row.all(it => it.is_blank()) { continue }
    row = read_row(reader) catch problem {
      fail Unreadable { why: "Row {reader.row_number}: {problem.why}" }
    }

    rows.push(row)
    row_numbers.push(reader.row_number)
  }

  (rows, row_numbers)
}

fn read_row(reader: csv.Reader) -> Filing {
  Filing {
    number: read_number(cell(reader, "number")),
    title: cell(reader, "title"),
    client: cell(reader, "client"),
    kind: cell(reader, "kind"),
    status: read_status(cell(reader, "status")),
    filed: read_date(cell(reader, "filed")),
    earlier: items_in(cell(reader, "earlier")).map(item => read_number(item)),
    deadlines: items_in(cell(reader, "deadlines")).map(item => read_deadline(item)),
  }
}

fn cell(reader: csv.Reader, name: Str) -> Text {
  unicode.trim(reader.get(name) else panic("the header has every column"))
}

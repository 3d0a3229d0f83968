// Reads a docket, which is a CSV file with a row for each filing.
import csv
import time { Date }
import unicode
import ./clients { client_key, no_client }
import ./filing { Deadline, Filing, Number, Status }
import ./lookalikes { Slip, clash, date_conflict, doubtful_link, twins }

pub const sample: Str = embed "sample.csv"

// The sample's deadlines are counted from the day of its records, so that it never goes stale.
pub const sample_date = Date { year: 2027, month: 1, day: 8 }

const columns: List<Text> = [
  "number", "title", "client", "kind", "status", "filed", "earlier", "deadlines",
]

pub data Unreadable { why: Text }

// One bad row refuses the whole docket, since skipping it could show a gap where there's a filing.
pub fn read_docket(text: Str) -> List<Filing> fails Unreadable {
  // Applications that were filed on different days are never merged, whatever their numbers.
  claim if succeeds {
    every a in result {
      every b in result { a.id() != b.id() or a.filed == b.filed }
    }
  }

  var (rows, row_numbers) = read_rows(text) catch csv.ParseError(problem) {
    fail Unreadable { why: "That isn't valid CSV ({problem})." }
  }

  if rows.is_empty() { fail Unreadable { why: "It has no filings." } }
  check_numbers(rows)
  unify_clients(edit rows)
  if date_conflict(rows) is some((at, later)) {
    fail Unreadable {
      why: "“{rows[at].number.written}” was filed on {rows[at].filed} in row {row_numbers[at]}, "
        + "but on {rows[later].filed} in row {row_numbers[later]}. Check the number and date in each.",
    }
  }

  rows
}

fn check_numbers(rows: [Filing]) {
  if clash(rows) is some((first, second)) {
    fail Unreadable {
      why: "“{first.written}” and “{second.written}” would be read as one number. "
        + "If they're two applications, add a Latin letter to one, such as U for a utility model.",
    }
  }

  if doubtful_link(rows) is some((link, other)) {
    fail Unreadable {
      why: "The link “{link.written}” has no row, but looks like “{other.written}”. "
        + "Write a number the same way each time, with semicolons between links. "
        + "If it's another application, give it a row.",
    }
  }

  for slip in Slip.all {
    (first, second) = twins(rows, slip) else continue
    fail Unreadable {
      why: "“{first.written}” and “{second.written}” differ only by {slip.words}. "
        + "Write a number the same way each time.",
    }
  }
}

// A client is spelled as in its first row, and a name that's only punctuation is blank.
fn unify_clients(edit rows: List<Filing>) {
  var spellings = Map<Text, Text>()
  spellings[""] = ""
  spellings[client_key(no_client)] = no_client
  for edit row in rows {
    name = unicode.words(row.client).join(" ")
    row.client = spellings.get_or_insert(client_key(name), name)
  }
}

// Also returns the number that a spreadsheet shows beside each row.
fn read_rows(text: Str) -> (List<Filing>, List<Int>) {
  // Only the header can be trusted to show the separator, since cells have semicolons of their own.
  var reader = csv.named_reader(text, csv.guess_separator(text.cut('\n').0))
  reader.rename_columns(name => name.trim().lower_ascii())
  if columns.first_where(name => not reader.names.has(name)) is some(name) {
    fail Unreadable { why: "It has no “{name}” column." }
  }

  var rows = List<Filing>(), row_numbers = List<Int>()
  while reader.next() {
    if reader.row.all(it => it.is_blank()) { continue }
    row = read_row(reader) catch problem {
      fail Unreadable { why: "Row {reader.row_number}: {problem.why}" }
    }

    rows.push(row)
    row_numbers.push(reader.row_number)
  }

  (rows, row_numbers)
}

fn read_row(reader: csv.Reader) -> Filing {
  Filing {
    number: read_number(cell(reader, "number")),
    title: cell(reader, "title"),
    client: cell(reader, "client"),
    kind: cell(reader, "kind"),
    status: read_status(cell(reader, "status")),
    filed: read_date(cell(reader, "filed")),
    earlier: parts(cell(reader, "earlier")).map(part => read_number(part)),
    deadlines: parts(cell(reader, "deadlines")).map(part => read_deadline(part)),
  }
}

fn cell(reader: csv.Reader, name: Str) -> Text {
  unicode.trim(reader.get(name) else panic("the header has every column"))
}

fn parts(text: Str) -> List<Text> {
  var found = List<Text>()
  for part in text.split(';') {
    found.extend(part.lines().map(line => "{unicode.trim(line)}"))
  }

  found.filter(part => not part.is_empty())
}

fn read_number(text: Str) -> Number {
  // Two numbers that were read as one would link to nothing, and split their family.
  if has_second_country(text) or has_second_serial(text) {
    fail Unreadable { why: "“{text}” looks like two numbers. Put a semicolon between them." }
  }

  Number.parse(text) else fail Unreadable {
    why: "“{text}” isn't a number that begins with its country, as US 17/204,118 does.",
  }
}

// Whether a second code and serial follow the first. "1234/DEL/2015" has only a year there.
fn has_second_country(text: Str) -> Bool {
  bytes = text.upper_ascii().into_bytes()
  tail = bytes[(bytes.find_where(it => it.is_digit()) else return false)..]

  // A single letter isn't a code. It may end the first number, as in "CN 201880015200.X".
  for at in 0..tail.size {
    if tail[at..] is ['A'..='Z', 'A'..='Z', ..] { return has_serial(tail[at..]) }
  }

  false
}

// In "US 17/204,118, 17/204,119", the second number leaves out its country.
fn has_second_serial(text: Str) -> Bool {
  text.split_text(", ").count(part => has_serial(part)) > 1
}

fn has_serial(bytes: [u8]) -> Bool { bytes.count(it => it.is_digit()) > 4 }

fn read_status(text: Str) -> Status {
  Status.from_name(text.lower_ascii())
    else fail Unreadable { why: "“{text}” isn't granted, pending, expired, abandoned or refused." }
}

fn read_date(text: Str) -> Date {
  Date.parse(text) else fail Unreadable { why: "“{text}” isn't a date such as 2027-03-01." }
}

// Reads "Renewal fee @ 2027-03-01", or either half of it.
fn read_deadline(text: Str) -> Deadline {
  (before, after) = if Date.parse(text) is none { text.cut('@') } else { ("", some(text)) }
  if holds_deadline(before) {
    fail Unreadable { why: "“{text}” looks like two deadlines. Put a semicolon between them." }
  }

  date = (after else "").trim()
  Deadline {
    action: if before.is_blank() { "Deadline" } else { before.trim() },
    due: if date.is_empty() { none } else { read_date(date) },
  }
}

const date_size = "2027-03-01".size
const list_marks: List<Text> = [",", "/", "&", "|", "+", "\r", "，", "、", "；"]

// An action may mention a date. But if that's all it has, or a list goes on from there, the date is
// a deadline of its own.
fn holds_deadline(action: Str) -> Bool {
  if Date.parse(action.trim()) is not none { return true }
  for end in date_size..=action.size {
    if Date.parse(action.bytes[end - date_size..end]) is not none {
      return list_marks.any(mark => action.bytes[end..].contains(mark))
    }
  }

  false
}

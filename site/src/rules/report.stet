// A client's list as text for an e-mail, and as a spreadsheet.
import csv
import time { Date }
import ./countries
import ./deadlines { Due, lacks_deadline }
import ./entries { Entry }
import ./filing { Deadline, Filing }
import ./findings { Finding }
import ./gaps { Gap }
import ./numbers { Number }
import ./sheets { GapRow, gap_rows }
import ./wording { Reason }

pub fn as_text(client: Str, entries: [Entry], today: Date, is_sample: Bool) -> Text {
  "{text_lines(client, entries, today, is_sample).join("\n")}\n"
}

fn text_lines(client: Str, entries: [Entry], today: Date, is_sample: Bool) -> List<Text> {
  // No deadline is lost on the way from an entry to the e-mail.
  claim every entry in entries { names_deadlines(result, entry, today) }

  var lines: List<Text> = ["Patent families for {client}, as of {today}"]
  if is_sample { lines.push(wording.made_up) }
  lines.extend(table_lines(gap_rows(entries)))
  for index, entry in entries {
    invariant every done in entries[..index] { names_deadlines(lines, done, today) }

    lines.extend(entry_lines(index + 1, entry, today))
  }

  lines
}

fn entry_lines(position: Int, entry: Entry, today: Date) -> List<Text> {
  claim names_deadlines(result, entry, today)

  size = entry.family.filings.size.with_noun("filing", "filings")
  var lines: List<Text> = ["", "{position}. {entry.family.title()} ({size})"]
  for finding in entry.findings { lines.push("   {sentence(finding)}") }
  for gap in entry.gaps { lines.push("   {gap_sentence(gap)}") }
  for due in entry.dues { lines.push(due_line(due, today)) }
  for number in entry.undated { lines.push(missing_line(number)) }
  lines
}

spec fn names_deadlines(lines: [Text], entry: Entry, today: Date) -> Bool {
  entry.dues.all(due => lines.has(due_line(due, today)))
    and entry.undated.all(number => lines.has(missing_line(number)))
}

fn table_lines(rows: [GapRow]) -> List<Text> {
  if rows.is_empty() { return [] }
  var lines: List<Text> = ["", "Gaps", "   Invention | Country | Outlook | Filing | Open until"]
  lines.extend(rows.map(table_line))
  lines
}

fn table_line(row: GapRow) -> Text {
  var place = countries.name(row.gap.country)
  if wording.spent_note(row.gap) is some(note) { place.add(" ({note})") }
  line = "   {row.title} | {place} | {row.gap.outlook.label}"
  closing = row.gap.closing else return line
  "{line} | {closing.number.written} | {closing.date}"
}

fn due_line(due: Due, today: Date) -> Text {
  "   {due.action} for {due.number.written}: {due.date} ({wording.time_left(due.date, today)})"
}

fn missing_line(number: Number) -> Text { "   Deadline missing for {number.written}" }

const header: List<Text> = [
  "Invention",
  "Number",
  "Country",
  "Status",
  "Filed",
  "Meets the search",
  "Deadlines",
  "Deadline missing",
  "Findings for the family",
  "Gaps in the family",
]

// The byte-order mark tells Excel that the file is UTF-8.
pub fn as_csv(entries: [Entry]) -> Text {
  var sheet = csv.Writer.for_people(',')
  sheet.write_row(header)
  for entry in entries {
    for filing in entry.family.filings { sheet.write_row(cells(filing, entry)) }
  }

  "\u{feff}{sheet.take_text()}"
}

fn cells(filing: Filing, entry: Entry) -> List<Text> {
  [
    entry.family.title(),
    filing.number.written,
    filing.country(),
    filing.status.label,
    "{filing.filed}",
    if entry.lit.has(filing.number.id) { "Yes" } else { "No" },
    filing.deadlines.map(deadline_text).join("; "),
    if lacks_deadline(filing) { "Yes" } else { "No" },
    entry.findings.map(sentence).join(" "),
    entry.gaps.map(gap_sentence).join(" "),
  ]
}

fn deadline_text(deadline: Deadline) -> Text {
  date = deadline.due else return "{deadline.action}: no date recorded"
  "{deadline.action}: {date}"
}

fn sentence(finding: Finding) -> Text {
  // Every caution reaches the client.
  claim every caution in finding.cautions { result.contains(caution) }

  var text =
    "{if finding.is_met { "" } else { "Not met: " }}{finding.asked}: {finding.evidence.join("; ")}."
  for caution in finding.cautions { text.add(" {caution}") }
  text
}

fn gap_sentence(gap: Gap) -> Text {
  var text = wording.gap_heading(gap)
  if gap.closing is some(closing) { text.add(" until {closing.date}") }
  for reason in wording.reasons(gap) { text.add(". {reason_text(reason)}") }
  "{text}."
}

fn reason_text(reason: Reason) -> Text {
  date = reason.date else return reason.words
  "{reason.words} {date}"
}

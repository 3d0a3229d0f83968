// A client's list as text for an e-mail, and as a spreadsheet.
import csv
import time { Date }
import ./deadlines { lacks_deadline }
import ./filing { Deadline, Filing }
import ./findings { Finding }
import ./picks { Entry }
import ./wording

pub fn as_text(client: Str, entries: [Entry], today: Date) -> Text {
  var text = "Patent families for {client}, as of {today}\n"
  for index, entry in entries {
    size = entry.family.filings.size.with_noun("filing", "filings")
    text.add("\n{index + 1}. {entry.family.title()} ({size})\n")
    for finding in entry.findings { text.add("   {sentence(finding)}\n") }
    for due in entry.dues {
      text.add(
        "   {due.action} for {due.number.written}: {due.date} ({wording.time_left(due.date, today)})\n"
      )
    }

    for number in entry.undated { text.add("   Deadline missing for {number.written}\n") }
  }

  text
}

const header: List<Text> = [
  "Invention",
  "Number",
  "Country",
  "Status",
  "Filed",
  "Meets the search",
  "Deadlines",
  "Deadline missing",
  "Findings for the family",
]

// The byte-order mark tells Excel that the file is UTF-8.
pub fn as_csv(entries: [Entry]) -> Text {
  var sheet = csv.Writer.for_people(',')
  sheet.write_row(header)
  for entry in entries {
    for filing in entry.family.filings { sheet.write_row(cells(filing, entry)) }
  }

  "\u{feff}{sheet.take_text()}"
}

fn cells(filing: Filing, entry: Entry) -> List<Text> {
  [
    entry.family.title(),
    filing.number.written,
    filing.country(),
    filing.status.label,
    "{filing.filed}",
    if entry.lit.has(filing.number.id) { "Yes" } else { "No" },
    filing.deadlines.map(deadline_text).join("; "),
    if lacks_deadline(filing) { "Yes" } else { "No" },
    entry.findings.map(sentence).join(" "),
  ]
}

fn deadline_text(deadline: Deadline) -> Text {
  date = deadline.due else return "{deadline.action}: no date recorded"
  "{deadline.action}: {date}"
}

fn sentence(finding: Finding) -> Text {
  var text =
    "{if finding.is_met { "" } else { "Not met: " }}{finding.asked}: {finding.evidence.join("; ")}."
  for caution in finding.cautions { text.add(" {caution}") }
  text
}

// Reads what's typed in one cell of a docket, and refuses what could be misread.
import time { Date }
import unicode
import ./filing { Deadline, Status }
import ./numbers { Number, looks_like_two_numbers }

pub data BadCell { why: Text }

// The links or the deadlines in a cell, which has semicolons or line breaks between them.
pub fn items_in(text: Str) -> List<Text> {
  var found = List<Text>()
  for part in text.split(';') {
    found.extend(part.lines().map(line => "{unicode.trim(line)}"))
  }

  found.filter(part => not part.is_empty())
}

pub fn read_number(text: Str) -> Number {
  if looks_like_two_numbers(text) {
    fail BadCell { why: "“{text}” looks like two numbers. Put a semicolon between them." }
  }

  Number.parse(text) else fail BadCell {
    why: "“{text}” isn't a number that begins with its country, as US 17/204,118 does.",
  }
}

pub fn read_status(text: Str) -> Status {
  Status.from_name(text.lower_ascii())
    else fail BadCell { why: "“{text}” isn't granted, pending, expired, abandoned or refused." }
}

pub fn read_date(text: Str) -> Date {
  Date.parse(text) else fail BadCell { why: "“{text}” isn't a date such as 2027-03-01." }
}

// Reads "Renewal fee @ 2027-03-01", or either half of it.
pub fn read_deadline(text: Str) -> Deadline {
  (before, after) = if Date.parse(text) is none { text.cut('@') } else { ("", some(text)) }
  if holds_deadline(before) {
    fail BadCell { why: "“{text}” looks like two deadlines. Put a semicolon between them." }
  }

  date = (after else "").trim()
  Deadline {
    action: if before.is_blank() { "Deadline" } else { before.trim() },
    due: if date.is_empty() { none } else { read_date(date) },
  }
}

const date_size = "2027-03-01".size
const list_marks: List<Text> = [",", "/", "&", "|", "+", "\r", "，", "、", "；"]

// An action may mention a date. But if that's all it has, or a list goes on from there, the date is
// a deadline of its own.
fn holds_deadline(action: Str) -> Bool {
  if Date.parse(action.trim()) is not none { return true }
  for end in date_size..=action.size {
    if Date.parse(action.bytes[end - date_size..end]) is not none {
      return list_marks.any(mark => action.bytes[end..].contains(mark))
    }
  }

  false
}

import ./deadlines { lacks_deadline }
import ./docket { read_docket }
import ./helpers { day, header, refusal }

test "two links with a comma between them aren't read as one, which would split a family" {
  both = each(
    "CN 201880015200.X,JP 2016-534651",
    "EP 1234567 A1, US 17/204,118",
    "US 17/204,118, 17/204,119",
  )
  expect refusal("{header}US 1,,,,pending,2020-01-01,\"{both}\",")
    == "Row 2: “{both}” looks like two numbers. Put a semicolon between them."
}

test "one number with letters or commas in it isn't taken for two" {
  one = each("IT MI2010A001234", "IN 1234/DELNP/2015", "CN 201880015200.X", "US 17/204, 118")
  expect refusal("{header}US 1,,,,pending,2020-01-01,\"{one}\",") == "accepted"
}

test "two deadlines with a comma between them aren't read as one" {
  expect refusal("{header}US 1,,,,pending,2020-01-01,," + `"Fee @ 2027-01-09, Reply @ 2027-06-01"`)
    .starts_with("Row 2:")
}

test "a bare date isn't swallowed by the action that follows it" {
  both = "2027-01-09, Reply @ 2027-06-01"
  expect refusal("{header}US 1,,,,pending,2020-01-01,,\"{both}\"")
    == "Row 2: “{both}” looks like two deadlines. Put a semicolon between them."
}

test "a date that's written without its @ isn't lost in the next deadline's action" {
  both = "Fee 2027-01-09, Reply @ 2027-06-01"
  expect refusal("{header}US 1,,,,pending,2020-01-01,,\"{both}\"")
    == "Row 2: “{both}” looks like two deadlines. Put a semicolon between them."
}

table Wording | before: Str | after: Str {
  proper      | "Fee @ "    | ""
  alone       | ""          | ""
  no_sign     | "Fee "      | ""
  colon       | "Fee:"      | ""
  date_first  | ""          | " fee"
  bracketed   | "Fee ("     | ")"
}

table Break | between: Str {
  semicolon | "; "
  comma     | ", "
  slash     | " / "
  ampersand | " & "
  bar       | "|"
  wide      | "；"
  old_mac   | "\r"
}

test "however two dates are listed, both are read, or the filing is flagged, or it's refused" (
  first: Wording,
  second: Wording,
  gap: Break,
) {
  both = "{first.before}2027-01-09{first.after}{gap.between}{second.before}2027-06-01{second.after}"
  text = "{header}US 1,,,,pending,2020-01-01,,\"{both}\""
  if refusal(text) != "accepted" {
    expect gap != :semicolon
    return
  }

  filing = read_docket(text)[0]
  expect lacks_deadline(filing)
    or filing.deadlines.map(it => it.due) == [some(day("2027-01-09")), some(day("2027-06-01"))]
}

test "an action may mention a date of its own" {
  action = each(
    "Reply to the letter of 2026-10-01",
    "Reply to 2026-10-01 non-final action",
    "Reply, extended (mailed 2026-10-01)",
  )
  rows = read_docket("{header}US 1,,,,pending,2020-01-01,,\"{action} @ 2027-01-01\"")
  expect rows[0].deadlines == [Deadline { action, due: day("2027-01-01") }]
}

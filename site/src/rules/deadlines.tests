import ./filing { Status }
import ./helpers { day, due, row, today, undated }

test "a window runs from today to its last day" {
  expect Timing.next_30.has(day(each("2027-01-08", "2027-02-07")), today)
  expect not Timing.next_30.has(day(each("2027-01-07", "2027-02-08", "9999-12-31")), today)
  expect Timing.overdue.has(day("2027-01-07"), today) and not Timing.overdue.has(today, today)
}

test "a live filing with no deadline is flagged, and a closed one isn't" {
  expect lacks_deadline(row("US 1", status: each(Status.granted, :pending)))
  expect not lacks_deadline(row("US 1", status: each(Status.expired, :abandoned, :refused)))
}

test "an action with no date is flagged, even beside one that has a date" {
  expect lacks_deadline(row("US 1", deadlines: [due("2027-02-01"), undated]))
  expect not lacks_deadline(row("US 1", deadlines: [due("2027-02-01")]))
}

test "the calendar has the dated deadlines in order" {
  dues = calendar([
    row("US 1", deadlines: [due("2027-05-01"), undated]),
    row("JP 1"),
    row("EP 1", deadlines: [due("2027-05-01"), due("2026-12-01")]),
  ])
  expect dues.map(it => "{it.number.id} {it.date}")
    == ["EP1 2026-12-01", "US1 2027-05-01", "EP1 2027-05-01"]
}

test "the deadline shown is the earliest that was asked for, or else the earliest of all" {
  filings = [
    row("US 1", deadlines: [due("9999-12-31"), undated, due("2027-03-01")]),
    row("EP 1", deadlines: [due("2027-01-07"), due("2027-02-20"), due("2026-12-01")]),
  ]
  (timing, shown) = each(
    (Timing.next_60, "2027-02-20"),
    (Timing.next_30, "2026-12-01"),
    (Timing.overdue, "2026-12-01"),
    (Timing.whenever, "2026-12-01"),
  )
  expect timing.first_due(filings, today)?.date == day(shown)
  expect timing.first_due([row("JP 1", deadlines: [undated])], today) is none
}

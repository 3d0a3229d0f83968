import ./entries { entries_for }
import ./family { families_of }
import ./helpers { due, due_in, tick_of, provisional, row, today, undated }
import ./ticks { Tick }

// One family is ticked from two searches, which share a condition.
fn ticked() -> List<Entry> {
  families = families_of([
    row("US 1", status: :granted, deadlines: [
      due("2027-01-07"), due("2027-01-10"), due("2028-01-01"),
    ]),
    row("EP 1", earlier: ["US 1"], deadlines: [due("2027-02-01"), undated]),
    row("CN 1", status: :refused, earlier: ["US 1"]),
    row("US 2"),
  ])
  ticks = [
    tick_of("US1", conditions: "some.US.granted_none.DE"),
    tick_of("EP1", conditions: "some.US.granted_some.JP", timing: :next_30),
    tick_of("GB9"),
  ]
  entries_for(ticks, families, today)
}

test "the text has each finding once, the deadlines that matter, and the missing ones" {
  expect as_text("Acme", ticked(), today, false).lines() == [
    "Patent families for Acme, as of 2027-01-08",
    "",
    "Gaps",
    "   Invention | Country | Outlook | Filing | Open until",
    "   Invention US 1 | Germany | May be covered",
    "",
    "1. Invention US 1 (3 filings)",
    "   Granted in the US: US 1 (granted).",
    "   Missing from Germany: No filing on record in Germany. EP 1 may cover Germany.",
    "   Not met: Filed in Japan: No filing on record in Japan.",
    "   Due in the next 30 days: US 1; EP 1.",
    "   Gap in Germany: May be covered. EP 1 is live, and reaches Germany.",
    "   Fee for US 1: 2027-01-07 (1 day overdue)",
    "   Fee for US 1: 2027-01-10 (in 2 days)",
    "   Fee for EP 1: 2027-02-01 (in 24 days)",
    "   Deadline missing for EP 1",
  ]
}

test "the spreadsheet has a row for each filing" {
  rows = csv.rows(as_csv(ticked()), ',')
  expect rows[1..].map(it => "{it[1]} {it[5]} {it[7]}")
    == ["US 1 Yes No", "EP 1 Yes Yes", "CN 1 No No"]
  expect rows[2][..7].join("|")
    == "Invention US 1|EP 1|EP|Pending|2024-01-01|Yes|Fee: 2027-02-01; Reply: no date recorded"
  expect rows[2][8]
    == "Granted in the US: US 1 (granted). "
      + "Missing from Germany: No filing on record in Germany. EP 1 may cover Germany. "
      + "Not met: Filed in Japan: No filing on record in Japan. "
      + "Due in the next 30 days: US 1; EP 1."
}

test "both exports have every family, each with its own deadlines" {
  families = families_of([
    row("US 1", deadlines: [due("2027-01-01")]),
    row("US 2"),
    row("EP 2", earlier: ["US 2"], deadlines: [undated, due("2027-01-06")]),
  ])
  ticks = families.map(it => tick_of(it.id()))
  entries = entries_for(ticks, families, today)
  expect as_text("Acme", entries, today, false).lines()[2..] == [
    "1. Invention US 1 (1 filing)",
    "   Fee for US 1: 2027-01-01 (7 days overdue)",
    "",
    "2. Invention US 2 (2 filings)",
    "   Fee for EP 2: 2027-01-06 (2 days overdue)",
    "   Deadline missing for US 2",
    "   Deadline missing for EP 2",
  ]
  expect csv.rows(as_csv(entries), ',')[1..].map(it => "{it[0]}|{it[1]}|{it[6]}|{it[7]}") == [
    "Invention US 1|US 1|Fee: 2027-01-01|No",
    "Invention US 2|US 2||Yes",
    "Invention US 2|EP 2|Reply: no date recorded; Fee: 2027-01-06|Yes",
  ]
}

// Each family is ticked under two questions, which share a country and name theirs out of order.
fn with_gaps() -> List<Entry> {
  families = families_of([
    row("US 1", status: :expired),
    row("EP 2"),
    row("PCT 3", deadlines: [due_in("Enter national phase", 400)]),
    row("PCT 4"),
    row("GB 5", deadlines: [due_in("Priority year ends", 9)]),
    row("PCT 5", earlier: ["GB 5"], deadlines: [due_in("Enter national phase", -1)]),
    row("JP 6", deadlines: [due_in("Priority year ends", 9)]),
  ])
  var ticks = List<Tick>()
  for conditions in ["none.JP", "none.JP.granted_none.DE"] {
    ticks.extend(families.map(it => tick_of(it.id(), conditions: conditions)))
  }

  entries_for(ticks, families, today)
}

test "the table has each gap once, by outlook, then date, then family, then country" {
  expect as_text("Acme", with_gaps(), today, false).lines()[4..16] == [
    "   Invention GB 5 | Germany | Open | GB 5 | 2027-01-17",
    "   Invention GB 5 | Japan | Open | GB 5 | 2027-01-17",
    "   Invention JP 6 | Germany | Open | JP 6 | 2027-01-17",
    "   Invention PCT 3 | Germany | Open | PCT 3 | 2028-02-12",
    "   Invention PCT 3 | Japan | Open | PCT 3 | 2028-02-12",
    "   Invention PCT 4 | Germany | Check",
    "   Invention PCT 4 | Japan | Check",
    "   Invention EP 2 | Germany | May be covered",
    "   Invention US 1 | Germany | No route on record",
    "   Invention US 1 | Japan | No route on record",
    "   Invention EP 2 | Japan | No route on record",
    "",
  ]
}

test "the spreadsheet's last column has the family's gaps, on each of its rows" {
  rows = csv.rows(as_csv(with_gaps()), ',')
  routes = "Priority year of GB 5: 2027-01-17. National phase of PCT 5: 2027-01-07."
  said =
    "Gap in Germany: Open until 2027-01-17. {routes} Gap in Japan: Open until 2027-01-17. {routes}"
  expect rows.size == 8 and rows[0][9..] == ["Gaps in the family"]
  expect rows[1][9] == "Gap in Germany: No route on record. Gap in Japan: No route on record."
  expect rows[5][9..] == [said] and rows[6][9..] == [said]
}

test "one question that's ticked with the switch off and on has two answers, which say which is which" {
  families = families_of([provisional("US 1"), row("GB 1", status: :refused, earlier: ["US 1"])])
  ticks = [false, true].map(
    ignores_spent => tick_of("US1", conditions: "none.US", ignores_spent: ignores_spent)
  )
  entries = entries_for(ticks, families, today)
  off = "Not met: Missing from the US: US 1 (expired)."
  on = "Missing from the US (ignoring spent applications): US 1 (spent, so ignored)."
  gap = "Gap in the US: No route on record. US 1 is spent, so this gap ignores it."
  expect as_text("Acme", entries, today, false).lines()[4..] == [
    "   Invention US 1 | the US (ignoring spent US 1) | No route on record",
    "",
    "1. Invention US 1 (2 filings)",
    "   {off}",
    "   {on}",
    "   {gap}",
  ]
  expect csv.rows(as_csv(entries), ',')[1][8..] == ["{off} {on}", gap]
}

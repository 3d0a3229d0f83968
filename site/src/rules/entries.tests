import ./deadlines { Timing }
import ./family { families_of }
import ./helpers { day, due, tick_of, provisional, row, today, undated }

fn families() -> List<Family> {
  families_of([
    row("US 1", status: :granted, deadlines: [
      due("9999-12-31"),
      due("2027-01-10"),
      due("2026-01-01"),
      undated,
    ]),
    row("EP 1", earlier: ["US 1"], deadlines: [due("2027-01-10"), due("2027-02-01")]),
    row("CN 1", status: :abandoned, earlier: ["US 1"], deadlines: [due("2027-01-07")]),
    row("KR 1", earlier: ["US 1"]),
    row("US 2"),
  ])
}

test "a client hears of every overdue and missing deadline, and of all that tie for next" {
  (date, timing, count) = each(
    ("2027-01-08", Timing.whenever, 4),
    ("2027-01-10", Timing.whenever, 4),
    ("2027-01-08", Timing.next_30, 5),
    ("2027-02-02", Timing.missing, 6),
  )
  recorded: List<Text> = [
    "US1 2026-01-01", "CN1 2027-01-07", "US1 2027-01-10", "EP1 2027-01-10", "EP1 2027-02-01",
    "US1 9999-12-31",
  ]
  entry = entries_for([tick_of("EP1", timing: timing)], families(), day(date))[0]
  expect entry.dues.map(it => "{it.number.id} {it.date}") == recorded[..count]
  expect entry.undated.map(it => it.id) == ["US1", "KR1"]
}

test "an entry answers each of its own family's ticks, and no other's" {
  ticks = [
    tick_of("US1", conditions: "some.CN"),
    tick_of("US2", conditions: "some.US"),
    tick_of("KR1", conditions: "some.EP"),
  ]
  entries = entries_for(ticks, families(), today)
  expect entries.map(it => it.lit.join(" ")) == ["CN1 EP1", "US2"]
  expect entries.map(it => it.findings.map(finding => finding.asked).join(", "))
    == ["Filed in China, Filed in Europe", "Filed in the US"]
}

test "a tick whose question can't be read still lists its family's deadlines" {
  entries = entries_for([tick_of("US1", conditions: "garbage")], families(), today)
  expect entries.map(it => "{it.findings.size} {it.dues.size} {it.undated.size}") == ["0 4 2"]
}

test "an entry has the gaps that each tick finds by its own switch, once and in order" {
  (on, off, gaps) = each(
    ("none.US", "none.JP", "US JP"),
    ("none.JP", "none.US", "JP"),
    ("none.JP.US", "none.DE.JP.US", "US DE JP"),
    ("some.WO", "none.US", ""),
  )
  ticks = [tick_of("US1", conditions: off), tick_of("US1", conditions: on, ignores_spent: true)]
  boat = families_of([provisional("US 1"), row("PCT 1", earlier: ["US 1"])])
  expect entries_for(ticks, boat, today)[0].gaps.map(it => it.country).join(" ") == gaps
}

import ./family { families_of }
import ./filing { Deadline }
import ./gaps { gap_in }
import ./helpers { day, due_in, in_days, provisional, row, search_of, today }

test "each kind of condition has its own phrase" {
  (written, phrase) = each(
    ("some.US.JP.CN.granted.pending", "Granted or pending in the US, Japan or China"),
    ("some.refused", "Refused somewhere"),
    ("some.US.JP", "Filed in the US or Japan"),
    ("all.US.JP.granted", "Filed in the US and Japan, with every filing there granted"),
    ("all.granted.expired", "Every filing granted or expired"),
    ("all.US.JP", "Filed in the US and Japan"),
    ("none.US.JP.granted", "Nothing granted in the US or Japan"),
    ("none.pending", "Nothing pending"),
    ("none.US.JP", "Missing from the US and Japan"),
    ("none", "Every family"),
  )
  expect search_phrases(search_of(written)) == [phrase]
}

test "a gap names the spent applications in its country, before its routes" {
  family = families_of([
    provisional("US 1"),
    provisional("US 2"),
    row("PCT 1", earlier: ["US 1", "US 2"], deadlines: [due_in("National phase", 42)]),
  ])[0]
  expect reasons(gap_in(family, "US", today)).map(it => it.words) == [
    "US 1 is spent, so this gap ignores it",
    "US 2 is spent, so this gap ignores it",
    "National phase of PCT 1:",
  ]
  expect reasons(gap_in(family, "JP", today)).map(it => it.words) == ["National phase of PCT 1:"]
}

expect search_phrases(Search { ignores_spent: true })
  == ["Every family", "Ignoring spent applications"]

expect time_left(today, today) == "today"
expect time_left(day("2027-01-09"), today) == "in 1 day"
expect time_left(day("2026-12-30"), today) == "9 days overdue"

test "a gap names each spent application, and only says it ignores those that are no route" (
  priority_years: [i8??; 3],
) {
  numbers: List<Text> = ["US 1", "US 2", "US 3"]
  var rows = List.filled_by(3, at => provisional(numbers[at]))
  for at, year in priority_years {
    days = year else continue
    rows[at].deadlines.push(Deadline { action: "Priority year", due: days.map(it => in_days(it)) })
  }

  gap = gap_in(
    families_of(rows + [row("JP 9", earlier: numbers.map(it => it[..]))])[0],
    "US",
    today,
  )
  phrases =
    reasons(gap).map(it => it.words) + (spent_note(gap) else "").split(';').list().map(it => "{it}")
  for at, number in numbers {
    naming = phrases.filter(it => it.contains(number) and it.contains("spent"))
    expect naming.map(it => it.contains("ignor")) == List.filled(2, priority_years[at] is none)
  }
}

import ./address { read_conditions }
import ./helpers { day }

test "each kind of condition has its own phrase" {
  (written, phrase) = each(
    ("some.US.JP.CN.granted.pending", "Granted or pending in the US, Japan or China"),
    ("some.refused", "Refused somewhere"),
    ("some.US.JP", "Filed in the US or Japan"),
    ("all.US.JP.granted", "Filed in the US and Japan, with every filing there granted"),
    ("all.granted.expired", "Every filing granted or expired"),
    ("all.US.JP", "Filed in the US and Japan"),
    ("none.US.JP.granted", "Nothing granted in the US or Japan"),
    ("none.pending", "Nothing pending"),
    ("none.US.JP", "Missing from the US and Japan"),
    ("none", "Every family"),
  )
  expect question(Search { conditions: read_conditions(written) else [] }) == [phrase]
}

expect time_left(day("2027-01-08"), day("2027-01-08")) == "today"
expect time_left(day("2027-01-09"), day("2027-01-08")) == "in 1 day"
expect time_left(day("2026-12-30"), day("2027-01-08")) == "9 days overdue"

// Short ways to write filings in tests.
import time { Date }
import ./deadlines { Timing }
import ./docket { read_docket }
import ./filing { Deadline, Filing, Status }
import ./gaps { GapChoice }
import ./numbers { Number }
import ./question { Question }
import ./search { Search }
import ./ticks { Tick }

pub fn day(text: Str) -> Date { Date.parse(text) else panic("that's a date") }

pub fn due(date: Str) -> Deadline { Deadline { action: "Fee", due: day(date) } }

pub const undated = Deadline { action: "Reply", due: none }

fn number(text: Str) -> Number { Number.parse(text) else panic("that's a number") }

pub fn row(
  written: Str,
  status: Status = :pending,
  earlier: [Str] = [],
  deadlines: List<Deadline> = [],
  filed: Str = "2024-01-01",
  client: Str = "Acme",
  kind: Str = "",
) -> Filing {
  Filing {
    number: number(written),
    title: "Invention {written}",
    client,
    kind,
    status,
    filed: day(filed),
    earlier: earlier.map(number),
    deadlines,
  }
}

// It's spent once another filing links to it.
pub fn provisional(written: Str, earlier: [Str] = [], deadlines: List<Deadline> = []) -> Filing {
  row(written, status: :expired, earlier: earlier, deadlines: deadlines, kind: "Provisional")
}

// The day from which the tests count, which is the sample's.
pub const today = Date { year: 2027, month: 1, day: 8 }

pub fn in_days(days: Int) -> Date { today.plus_days(days) else panic("that's a near date") }

pub fn due_in(action: Str, days: Int) -> Deadline { Deadline { action, due: in_days(days) } }

pub fn search_of(
  conditions: Str,
  timing: Timing = :whenever,
  gaps: GapChoice = :whichever,
  ignores_spent: Bool = false,
) -> Search {
  Question { conditions, timing, gaps, ignores_spent }.search() else panic("that's a search")
}

// The question that every family answers. The switch makes a second question of it.
pub fn anything(ignores_spent: Bool = false) -> Question { Question(Search { ignores_spent }) }

// A tick that has one filing, which is given by its id.
pub fn tick_of(
  filing: Text,
  conditions: Str = "",
  timing: Timing = :whenever,
  ignores_spent: Bool = false,
) -> Tick {
  Tick {
    origin: filing,
    filings: Set.of([filing]),
    question: Question { conditions, timing, ignores_spent },
  }
}

pub const header = "Number,Title,Client,Kind,Status,Filed,Earlier,Deadlines\n"

// A docket with a row for each of `numbers`, and then a filing of its own for each link.
pub fn docket_of(numbers: [Text], links: [Text] = []) -> Text {
  var text: Text = header
  for number in numbers { text.add("\"{number}\",,Acme,,pending,2020-01-01,,\n") }
  for at, link in links { text.add("AU {at},,Acme,,pending,2021-01-01,\"{link}\",\n") }
  text
}

// Why the docket is refused, or else "accepted".
pub fn refusal(text: Str) -> Text {
  _ = read_docket(text) catch problem { return problem.why }
  "accepted"
}

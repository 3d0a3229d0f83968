import ./family { families_of }
import ./filing { Status }
import ./helpers { due_in, in_days, row, today }

fn gap(rows: [Filing], country: Str = "JP") -> Gap { gap_in(families_of(rows)[0], country, today) }

// The outlook, and for an open gap its filing and the days that are left.
fn outlook_of(rows: [Filing], country: Str = "JP") -> Text {
  found = gap(rows, country: country)
  closing = found.closing else return found.outlook.name
  "{found.outlook.name} {closing.number.written} {time.days_between(today, closing.date)}"
}

fn pct(deadlines: List<Deadline>, status: Status = :pending) -> List<Filing> {
  [row("PCT 1", status: status, deadlines: deadlines)]
}

test "a pending PCT application is open until its earliest national phase date" {
  expect outlook_of(pct([due_in("Enter National Stage", 0)])) == "open PCT 1 0"
  expect outlook_of(pct([due_in("Enter National Stage", -1)])) == "check"
  expect outlook_of(pct([due_in("NATIONAL PHASE", 30), due_in("national phase", 9)]))
    == "open PCT 1 9"
  expect outlook_of(pct([due_in("National phase", 30), due_in("National phase", -1)])) == "check"
  expect outlook_of(pct([due_in("Enter national phase", 10)]), country: "TW") == "no_route"
}

test "no other deadline dates a PCT route, and only a pending application has one" {
  demand = pct([due_in("File demand", 10)])
  expect outlook_of(demand) == "check" and gap(demand).routes.map(it => it.date) == [none]
  status = each(Status.granted, Status.expired, Status.abandoned, Status.refused)
  expect outlook_of(pct([due_in("Enter national phase", 10)], status: status)) == "no_route"
}

fn first_filing(age: Int, deadlines: List<Deadline> = [], earlier: [Str] = []) -> List<Filing> {
  [
    row(
      "GB 1",
      status: :abandoned,
      earlier: earlier,
      deadlines: deadlines,
      filed: "{in_days(-age)}",
    ),
  ]
}

test "a first filing has a priority right for 366 days, and no date is worked out for it" {
  recent = first_filing(each(366, 0, -5))
  expect outlook_of(recent, country: each("JP", "TW", "WO")) == "check"
  expect gap(recent).routes.map(it => it.date) == [none]
  expect outlook_of(first_filing(367, deadlines: [due_in("File priority document", 5)]))
    == "no_route"
  expect outlook_of(first_filing(10, earlier: ["US 9"])) == "no_route"
  expect outlook_of(first_filing(10, earlier: ["GB 1"])) == "check"
}

test "a recorded priority year is a route, however old the filing and whatever it links to" {
  ends = [due_in("Priority year ends", 30)]
  expect outlook_of(first_filing(367, deadlines: ends)) == "open GB 1 30"
  expect outlook_of(first_filing(367, deadlines: ends, earlier: ["US 9"])) == "open GB 1 30"
  expect outlook_of(first_filing(367, deadlines: [Deadline { action: "Priority year", due: none }]))
    == "check"
}

test "an application with no row may cover its own country, and is to be checked where it reaches" {
  (link, country, outlook) = each(
    ("JP 2019-1", "JP", "covered"),
    ("JP 2019-1", "CA", "no_route"),
    ("PCT/US2019/026513", "JP", "check"),
    ("PCT/US2019/026513", "CA", "check"),
    ("PCT/US2019/026513", "TW", "no_route"),
    ("PCT/US2019/026513", "WO", "covered"),
    ("EP 7", "DE", "check"),
    ("EP 7", "JP", "no_route"),
    ("EP 7", "EP", "covered"),
  )
  rows = [row("US 1", status: :granted, earlier: [link])]
  expect outlook_of(rows, country: country) == outlook
  expect gap(rows, country: country).unrecorded.map(it => it.written).join("")
    == if outlook == "no_route" { "" } else { link }
}

fn two_routes(priority: Int) -> List<Filing> {
  [
    row("GB 1", deadlines: [due_in("Priority year ends", priority)]),
    row("PCT 1", earlier: ["GB 1"], deadlines: [due_in("Enter national phase", 500)]),
  ]
}

test "of two routes, the earlier that isn't past gives the gap's date" {
  expect outlook_of(two_routes(10)) == "open GB 1 10" and gap(two_routes(10)).routes.size == 2
  expect outlook_of(two_routes(600)) == "open PCT 1 500"
  expect outlook_of(two_routes(-1)) == "open PCT 1 500"
  expect outlook_of(two_routes(-1), country: "TW") == "check"
}

test "one filing can be both kinds of route, each with its own date" {
  rows = pct([due_in("Priority year ends", -1), due_in("Enter national phase", 500)])
  expect outlook_of(rows) == "open PCT 1 500"
  expect gap(rows).routes.map(it => it.date) == [in_days(500), in_days(-1)]
}

test "a live European filing outranks an open route, which is still among the reasons" {
  status = each(Status.granted, Status.pending, Status.expired, Status.abandoned, Status.refused)
  rows = two_routes(10) + [row("EP 1", status: status, earlier: ["GB 1"])]
  expect outlook_of(rows, country: "DE")
    == if status is :granted | :pending { "covered" } else { "open GB 1 10" }
  expect gap(rows, country: "DE").routes.size == 2
  expect outlook_of(rows) == "open GB 1 10"
}
